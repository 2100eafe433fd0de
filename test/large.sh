#!/bin/sh
# Runs the built program on a country's worth of regions, and on very long cells.
. "$(dirname "$0")/helpers.sh"

write_country

# Of each thousand listings, one has no location and one has the wrong sides.
awk 'BEGIN {
  print "id,location,area,sides,price,unit_price"
  for (id = 0; id < 100000; id++) {
    district = id % 750
    if (id % 1000 == 0) { print id ",,1 bigha 3 katha,,,"; continue }
    width = id % 1000 == 1 ? 46 : 23
    print id ",V" district "-7,1 bigha 3 katha," width " x " 100 + district % 100 " m,23 lakh,1 lakh/katha"
  }
}' > listings

"$PROGRAM" resolve --regions regions --queue queue listings > out
expect_count out '"status":"resolved"' 99800
expect_count out '"status":"ambiguous","min_square_meters":2300,"max_square_meters":4577,' 100
expect_count out '"status":"flagged"' 100
expect_count queue ',flagged,' 100

# Each listing comes out in order, and a resolved one has its own district's size. The price is per
# katha, so it supports every size, and the others keep all 100 from all 750 districts.
awk '{
  id = NR - 1
  start = "{\"id\":\"" id "\",\"wording\":\"1 bigha 3 katha\","
  if (id % 1000 > 1) {
    area = 23 * (100 + id % 750 % 100)
    start = start "\"status\":\"resolved\",\"square_meters\":" area ",\"exact\":\"" area "\","
  } else if (gsub(/"exact"/, "&") != 100 || gsub(/"D[0-9]+, Country"/, "&") != 750) {
    print "listing " id " lost a value or a region"
    exit 1
  }
  if (index($0, start) != 1) { print "expected " start " but got " substr($0, 1, 200); exit 1 }
}' out

queued=$(sed 1d queue | cut -d , -f 2)
[ "$queued" = "$(seq 1 1000 99999)" ] || fail "the wrong listings are queued: $queued"

# Listings with no location and sixteen long numbers, whose arithmetic would be done in every district.
for digits in 100 4999; do
  awk -v digits=$digits 'function number(whole,  text) {
    for (text = whole "."; length(text) <= digits; ) text = text int(1 + rand() * 9)
    return text
  }
  BEGIN {
    print "id,location,area,sides,price,unit_price"
    for (id = 0; id < 30; id++) {
      area = number(9) " ha " number(1) " acre " number(1) " bigha " number(1) " katha " \
        number(1) " sq m " number(1) " sq ft"
      sides = number(9) " m " number(1) " ft"
      for (side = 1; side < 4; side++) sides = sides " x " number(9) " m " number(1) " ft"
      print id ",," area "," sides "," number(9) "," number(1) "/katha"
    }
  }' > listings
  echo "trying $digits digits"
  resolve_quickly
  expect_count out '"status":"flagged"' 30
  expect_count out "can't read the area" $((digits > 100 ? 30 : 0))
done

# The longest number that's read, one digit more, and cells of about a megabyte.
awk 'function repeat(text, times,  all) {
  for (; times > 0; times = int(times / 2)) { if (times % 2) all = all text; text = text text }
  return all
}
BEGIN {
  print "id,location,area,sides,price,unit_price"
  long = "1." repeat("3", 99)
  print "longest,D1," long " bigha " long " katha," long " x " long " x " long " m," long "," long "/katha"
  print "too-long,D1," long "3 bigha,,,"
  print "cells,\"" repeat("D1,x,", 200000) "\"," repeat("1 katha ", 120000) ",,,"
  print "remark,D1,1 katha (" repeat("1 katha ", 120000) "),,,"
  print "remarks,D1,1 katha" repeat(" (x)", 250000) ",,,"
  print "remark-words,D1,1 katha (101 m2" repeat(" s", 500000) "),,,"
  print "remark-dots,D1,1 katha (101 m2" repeat(".", 1000000) repeat("-", 100) "),,,"
  print "remark-sides,D1,1 katha (" repeat("1 x ", 250000) "1 m),,,"
  print "remark-codes,D1,1 katha (" repeat("a1", 500000) "),,,"
  print "signs," repeat("D.1-", 250000) ",1 katha,,,"
  print "words," repeat("Dist D1 800001 ", 70000) ",1 katha,,,"
  print "figures,\"" repeat("D1,x,", 200000) "\",1 katha," repeat("1 x ", 250000) "1 m,1," repeat("/", 1000000)
}' > listings

"$PROGRAM" resolve --regions regions --queue queue listings > out
expect_count out '"status":"flagged"' 4
expect_count out '"id":"remark",.*"status":"resolved","square_meters":101,' 1
expect_count out '"id":"remark-.*"status":"resolved","square_meters":101,' 4
expect_count out "can't use the remark" 2
expect_count out '"id":"signs".*"status":"resolved","square_meters":101,' 1
expect_count out '"id":"figures".*"status":"resolved","square_meters":101,' 1
expect_count out '"id":"words".*"status":"resolved","square_meters":101,' 1

# The longest areas that are read have more digits in square meters, and still convert back.
number() { awk -v digits="$1" 'BEGIN { printf "1."; while (--digits) printf "3" }'; }
expect_back() {
  back=$("$PROGRAM" from-metric --regions regions --location D1 --units katha "$2" | cut -f 1)
  [ "$back" = "$1" ] || fail "the longest area didn't convert back"
}

area="$(number 100) katha"
printf 'id,location,area,sides,price,unit_price\n1,D1,%s,,,\n' "$area" > listings
exact=$("$PROGRAM" resolve --regions regions listings | sed 's/.*"exact":"\([^"]*\)".*/\1/')
expect_back "$area" "$exact"

area="$(number 5000) katha"
expect_back "$area" "$("$PROGRAM" to-metric --regions regions --location D1 "$area" | cut -f 1)"

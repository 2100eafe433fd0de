#!/bin/sh
# Resolves 100,000 listings against a country's worth of regions.
. "$(dirname "$0")/helpers.sh"

write_country

# Of each thousand listings, one has no location and one has the wrong sides.
awk 'BEGIN {
  print "id,location,area,sides,price,unit_price"
  for (id = 0; id < 100000; id++) {
    district = id % 750
    if (id % 1000 == 0) { print id ",,1 bigha 3 katha,,,"; continue }
    width = id % 1000 == 1 ? 46 : 23
    print id ",V" district "-7,1 bigha 3 katha," width " x " 100 + district % 100 " m,23 lakh,1 lakh/katha"
  }
}' > listings

"$PROGRAM" resolve --regions regions --queue queue listings > out
expect_count out '"status":"resolved"' 99800
expect_count out '"status":"ambiguous","min_square_meters":2300,"max_square_meters":4577,' 100
expect_count out '"status":"flagged"' 100
expect_count queue ',flagged,' 100

# Each listing comes out in order, and a resolved one has its own district's size. The price is per
# katha, so it supports every size, and the others keep all 100 from all 750 districts.
awk '{
  id = NR - 1
  start = "{\"id\":\"" id "\",\"wording\":\"1 bigha 3 katha\","
  if (id % 1000 > 1) {
    area = 23 * (100 + id % 750 % 100)
    start = start "\"status\":\"resolved\",\"square_meters\":" area ",\"exact\":\"" area "\","
  } else if (gsub(/"exact"/, "&") != 100 || gsub(/"D[0-9]+, Country"/, "&") != 750) {
    print "listing " id " lost a value or a region"
    exit 1
  }
  if (index($0, start) != 1) { print "expected " start " but got " substr($0, 1, 200); exit 1 }
}' out

queued=$(sed 1d queue | cut -d , -f 2)
[ "$queued" = "$(seq 1 1000 99999)" ] || fail "the wrong listings are queued: $queued"

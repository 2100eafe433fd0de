#!/bin/sh
# Resolves the longest number that's read, one digit more, and cells of about a megabyte.
. "$(dirname "$0")/helpers.sh"

write_country

awk 'function repeat(text, times,  all) {
  for (; times > 0; times = int(times / 2)) { if (times % 2) all = all text; text = text text }
  return all
}
BEGIN {
  print "id,location,area,sides,price,unit_price"
  long = "1." repeat("3", 99)
  print "longest,D1," long " bigha " long " katha," long " x " long " x " long " m," long "," long "/katha"
  print "too-long,D1," long "3 bigha,,,"
  print "cells,\"" repeat("D1,x,", 200000) "\"," repeat("1 katha ", 120000) ",,,"
  print "remark,D1,1 katha (" repeat("1 katha ", 120000) "),,,"
  print "remarks,D1,1 katha" repeat(" (x)", 250000) ",,,"
  print "remark-words,D1,1 katha (101 m2" repeat(" s", 500000) "),,,"
  print "remark-dots,D1,1 katha (101 m2" repeat(".", 1000000) repeat("-", 100) "),,,"
  print "remark-sides,D1,1 katha (" repeat("1 x ", 250000) "1 m),,,"
  print "remark-codes,D1,1 katha (" repeat("a1", 500000) "),,,"
  print "signs," repeat("D.1-", 250000) ",1 katha,,,"
  print "words," repeat("Dist D1 800001 ", 70000) ",1 katha,,,"
  print "figures,\"" repeat("D1,x,", 200000) "\",1 katha," repeat("1 x ", 250000) "1 m,1," repeat("/", 1000000)
}' > listings

"$PROGRAM" resolve --regions regions --queue queue listings > out
expect_count out '"status":"flagged"' 4
expect_count out '"id":"remark",.*"status":"resolved","square_meters":101,' 1
expect_count out '"id":"remark-.*"status":"resolved","square_meters":101,' 4
expect_count out "can't use the remark" 2
expect_count out '"id":"signs".*"status":"resolved","square_meters":101,' 1
expect_count out '"id":"figures".*"status":"resolved","square_meters":101,' 1
expect_count out '"id":"words".*"status":"resolved","square_meters":101,' 1

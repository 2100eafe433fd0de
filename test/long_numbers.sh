#!/bin/sh
# Resolves listings with no location and sixteen long numbers, whose arithmetic would be done in
# every district.
. "$(dirname "$0")/helpers.sh"

write_country

for digits in 100 4999; do
  awk -v digits=$digits 'function number(whole,  text) {
    for (text = whole "."; length(text) <= digits; ) text = text int(1 + rand() * 9)
    return text
  }
  BEGIN {
    print "id,location,area,sides,price,unit_price"
    for (id = 0; id < 30; id++) {
      area = number(9) " ha " number(1) " acre " number(1) " bigha " number(1) " katha " \
        number(1) " sq m " number(1) " sq ft"
      sides = number(9) " m " number(1) " ft"
      for (side = 1; side < 4; side++) sides = sides " x " number(9) " m " number(1) " ft"
      print id ",," area "," sides "," number(9) "," number(1) "/katha"
    }
  }' > listings
  echo "trying $digits digits"
  resolve_quickly
  expect_count out '"status":"flagged"' 30
  expect_count out "can't read the area" $((digits > 100 ? 30 : 0))
done

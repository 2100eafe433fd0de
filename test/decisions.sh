#!/bin/sh
# Takes 100,000 listings through the whole round, from a queue to their decided sizes.
. "$(dirname "$0")/helpers.sh"

write_country

# Every listing is queued, for its sides or its area. The ids have zeros that a spreadsheet would drop.
awk 'BEGIN {
  print "id,location,area,sides,price,unit_price"
  for (id = 0; id < 100000; id++) {
    plot = id % 4 < 2 ? "2 katha,30 x 40" : "about 2 katha,2 x " 100 + id % 750 % 100 " m"
    printf "%012d,V%d-7,%s,10 lakh,5 lakh/katha\n", id, id % 750, plot
  }
}' > listings

"$PROGRAM" resolve --regions regions --queue queue listings > out 2> err
expect_count err '100,000 listings, 100000 to review' 1

# The staff give a number, ignore the sides, give an area, or give one that the sides contradict.
awk 'NR == 1 { print; next }
{
  id = NR - 2
  kind = id % 4
  size = kind == 0 ? 2 * (100 + id % 750 % 100) : kind == 1 ? "" : kind " katha"
  if (!sub(/,("")?,("")?$/, "," size "," (kind == 1 ? "sides" : ""))) exit 1
  print
}' queue > monday

resolve_quickly --decisions monday --queue queue
expect_count err '100,000 listings, 75000 decided, 25000 to review' 1
expect_count queue "the decision doesn't give one size that fits the listing" 25000

awk '{
  id = NR - 1
  wanted = id % 4 == 3 ? "\"flagged\"" : "\"decided\",\"square_meters\":" 2 * (100 + id % 750 % 100)
  if (!index($0, sprintf("\"id\":\"%012d\"", id)) || !index($0, "\"status\":" wanted ",")) {
    print "expected " wanted " but got " $0
    exit 1
  }
}' out

# One decision at the very end of a long queue is enough to keep it.
sed '$s/,"*,"*$/,2 katha,/' queue > forgotten
cp forgotten before
expect_exit 2 "$PROGRAM" resolve --regions regions --queue forgotten listings
cmp forgotten before

#!/bin/sh
# Runs the built program on street addresses in a large state. Each run takes a few seconds, and
# minutes if a listing visits the regions that have nothing different to say about its units.
set -eu

# Of 5,000 districts, each has its own katha and repeats the state's marla. Only the last has its
# own kanal.
awk 'BEGIN {
  print "unit katha\nunit marla\nunit kanal\nregion State\n  marla = 25 m2\n  kanal = 500 m2"
  for (district = 0; district < 5000; district++) {
    print "  region D" district "\n    katha = " 100 + district % 100 " m2\n    marla = 25 m2"
    for (village = 0; village < 14; village++) print "    region V" district "-" village
  }
  print "    kanal = 400 m2"
}' > regions

# Resolves 100,000 listings that have these cells, and expects each result to have this text.
expect_quick() {
  awk -v cells="$1" 'BEGIN {
    print "id,location,area,sides,price,unit_price"
    for (id = 0; id < 100000; id++) print id ",\"" id " Station Road, State\"," cells
  }' > listings
  timeout 45 "$PROGRAM" resolve --regions regions listings > out 2> err ||
    { echo "'$1' failed or took too long: $(cat err)"; exit 1; }
  [ "$(grep -cF -- "$2" out)" = 100000 ] || { echo "expected each '$1' to have $2"; exit 1; }
}

expect_quick '250 m2,,,' '"status":"resolved","square_meters":250,'
expect_quick '10 marla,,10 lakh,1 lakh/marla' '"status":"resolved","square_meters":250,'
expect_quick '1 kanal,,,' '"status":"ambiguous","min_square_meters":400,"max_square_meters":500,'

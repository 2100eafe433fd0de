#!/bin/sh
# Runs the built program on street addresses in a large state. Each run takes a few seconds, and
# minutes if a listing visits the regions that have nothing different to say about its units.
. "$(dirname "$0")/helpers.sh"

# Of 5,000 districts, each has its own katha and repeats the state's marla. Only the last has its
# own kanal.
awk 'BEGIN {
  print "unit katha\nunit marla\nunit kanal\nregion State\n  marla = 25 m2\n  kanal = 500 m2"
  for (district = 0; district < 5000; district++) {
    print "  region D" district "\n    katha = " 100 + district % 100 " m2\n    marla = 25 m2"
    for (village = 0; village < 14; village++) print "    region V" district "-" village
  }
  print "    kanal = 400 m2"
}' > regions

expect_on_street() { seq 0 99999 | expect_quick '@ Station Road, State' "$@"; }

expect_on_street '250 m2,,,' '"status":"resolved","square_meters":250,'
expect_on_street '10 marla,,10 lakh,1 lakh/marla' '"status":"resolved","square_meters":250,'
expect_on_street '1 kanal,,,' '"status":"ambiguous","min_square_meters":400,"max_square_meters":500,'

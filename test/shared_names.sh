#!/bin/sh
# Runs the built program on a tree in which a great many regions have the same name. Each run takes
# a few seconds, and minutes if it compares those regions with one another.
set -eu

awk 'BEGIN {
  print "unit katha\nregion Country"
  for (town = 0; town < 40000; town++) {
    print "  region T" town "\n    region Ward 1\n      katha = " 100 + town % 100 " m2"
  }
}' > regions

# Resolves so many listings at a location, whose @ stands for a different town each time, and
# expects each result to have this text.
expect_quick() {
  awk -v count="$1" -v location="$2" 'BEGIN {
    print "id,location,area"
    for (id = 0; id < count; id++) {
      here = location
      sub(/@/, "T" id * 100 % 40000, here)
      print id ",\"" here "\",1 katha"
    }
  }' > listings
  timeout 45 "$PROGRAM" resolve --regions regions listings > out 2> err ||
    { echo "'$2' failed or took too long: $(cat err)"; exit 1; }
  [ "$(grep -cF -- "$3" out)" = "$1" ] || { echo "expected each '$2' to have $3"; exit 1; }
}

expect_quick 100000 'Ward 1, @' '"status":"resolved","square_meters":100,'
expect_quick 100000 'Country, @, Ward 1' '"status":"resolved","square_meters":100,'
expect_quick 40 'Ward 1' '"min_square_meters":100,"max_square_meters":199,'
expect_quick 40 'Ward 1, Country' '"min_square_meters":100,"max_square_meters":199,'
expect_quick 100000 'Near Ward 1, @' '"status":"resolved","square_meters":100,'
expect_quick 100000 'Ward 1 Dist. @ - 800001' '"status":"resolved","square_meters":100,'

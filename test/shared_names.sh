#!/bin/sh
# Runs the built program on a tree in which a great many regions have the same name. Each run takes
# a few seconds, and minutes if it compares those regions with one another.
. "$(dirname "$0")/helpers.sh"

awk 'BEGIN {
  print "unit katha\nregion Country"
  for (town = 0; town < 40000; town++) {
    print "  region T" town "\n    region Ward 1\n      katha = " 100 + town % 100 " m2"
  }
}' > regions

# Prints so many towns, each of whose wards has a katha of 100 sq m.
towns() { awk -v count="$1" 'BEGIN { for (id = 0; id < count; id++) print "T" id * 100 % 40000 }'; }

resolved='"status":"resolved","square_meters":100,'
every_size='"min_square_meters":100,"max_square_meters":199,'
towns 100000 | expect_quick 'Ward 1, @' '1 katha,,,' "$resolved"
towns 100000 | expect_quick 'Country, @, Ward 1' '1 katha,,,' "$resolved"
towns 40 | expect_quick 'Ward 1' '1 katha,,,' "$every_size"
towns 40 | expect_quick 'Ward 1, Country' '1 katha,,,' "$every_size"
towns 100000 | expect_quick 'Near Ward 1, @' '1 katha,,,' "$resolved"
towns 100000 | expect_quick 'Ward 1 Dist. @ - 800001' '1 katha,,,' "$resolved"

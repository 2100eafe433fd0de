# What the scripts here share. Each runs in an empty folder, with the built program in $PROGRAM.
set -eu

header=id,location,area,sides,price,unit_price

fail() {
  echo "$1"
  exit 1
}

# Runs a command, saves what it prints in the files out and err, and checks its exit code.
expect_exit() {
  expected_code=$1
  shift
  code=0
  "$@" > out 2> err || code=$?
  [ "$code" = "$expected_code" ] || fail "$*: expected exit code $expected_code, but got $code: $(cat err)"
}

# expect_text FILE TEXT
expect_text() {
  grep -qF -- "$2" "$1" || fail "expected '$2' in $1, but got: $(cat "$1")"
}

# expect_count FILE PATTERN COUNT
expect_count() {
  count=$(grep -c -- "$2" "$1" || true)
  [ "$count" = "$3" ] || fail "expected $3 lines with '$2' in $1, but got $count"
}

# Resolves the file listings, with any other options. If that takes too long, the exit code is 124.
resolve_quickly() {
  expect_exit 0 timeout 45 "$PROGRAM" resolve --regions regions "$@" listings
}

# expect_quick LOCATION OTHER_CELLS PATTERN
# Resolves a listing for each line of standard input, which takes the place of any @ in the
# location, and expects each result to have the pattern.
expect_quick() {
  echo "trying $1: $2"
  echo "$header" > listings
  awk -v location="$1" -v cells="$2" '{
    at = index(location, "@")
    here = at ? substr(location, 1, at - 1) $0 substr(location, at + 1) : location
    print NR - 1 ",\"" here "\"," cells
  }' >> listings
  resolve_quickly
  expect_count out "$3" $(($(wc -l < listings) - 1))
}

# Writes the file regions, with 750 districts, which have 100 different sizes of katha, and 75,000
# villages.
write_country() {
  awk 'BEGIN {
    print "unit bigha\nunit katha\nregion Country\n  bigha = 20 katha"
    for (district = 0; district < 750; district++) {
      print "  region D" district "\n    katha = " 100 + district % 100 " m2"
      for (village = 0; village < 100; village++) print "    region V" district "-" village
    }
  }' > regions
}

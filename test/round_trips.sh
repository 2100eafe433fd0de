#!/bin/sh
# The longest areas that are read have more digits in square meters, and still convert back.
. "$(dirname "$0")/helpers.sh"

write_country

number() { awk -v digits="$1" 'BEGIN { printf "1."; while (--digits) printf "3" }'; }
expect_back() {
  back=$("$PROGRAM" from-metric --regions regions --location D1 --units katha "$2" | cut -f 1)
  [ "$back" = "$1" ] || fail "the longest area didn't convert back"
}

area="$(number 100) katha"
printf 'id,location,area,sides,price,unit_price\n1,D1,%s,,,\n' "$area" > listings
exact=$("$PROGRAM" resolve --regions regions listings | sed 's/.*"exact":"\([^"]*\)".*/\1/')
expect_back "$area" "$exact"

area="$(number 5000) katha"
expect_back "$area" "$("$PROGRAM" to-metric --regions regions --location D1 "$area" | cut -f 1)"

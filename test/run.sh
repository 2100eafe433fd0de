#!/bin/sh
# Tests the output and exit codes of the built program.
. "$(dirname "$0")/helpers.sh"

cat > regions <<'END'
unit bigha
unit katha
region Bihar
  bigha = 20 katha
  region Patna
    katha = 1361.25 sq ft
  region Muzaffarpur
    katha = 1901.25 sq ft
END

expect_exit 0 "$PROGRAM" to-metric --regions regions --location Patna '2 bigha 3 1/7 katha'
square_meters=$(cut -f 1 out)
expect_exit 0 "$PROGRAM" from-metric --regions regions --location Patna --units bigha,katha \
  "$square_meters"
expect_text out '2 bigha 22/7 katha'

cat > listings <<'END'
id,location,area,sides,price,unit_price
good,Bihar,2 katha,50 x 76 ft,,
bad,Patna,2 katha,50 x 76 ft,,
END

expect_exit 0 "$PROGRAM" resolve --regions regions --queue queue < listings
expect_text out '"id":"good","wording":"2 katha","status":"resolved","square_meters":353.26'
expect_text queue '3,bad,Patna,2 katha'

expect_exit 2 "$PROGRAM" resolve --regions regions --queue listings < listings
expect_text err 'one of the inputs'

# The results go to the file named out, so the queue would replace them.
expect_exit 2 "$PROGRAM" resolve --regions regions --queue out listings
expect_text err 'where the results go'

# By whatever name, the queue replaces no other file that the run uses.
for used in regions listings results; do
  echo old > results
  ln -sf "$used" soft
  ln -f "$used" hard
  cp "$used" before
  for name in "$used" "./$used" soft hard; do
    expect_exit 2 sh -c '"$PROGRAM" resolve --regions regions --queue "$0" listings >> results' "$name"
    cmp "$used" before
  done
done

# Nor does it replace a file that has a decision, by any name.
printf 'id,location,area,size,ignore\nbad,Patna,2 katha,,sides\n' > filled
ln -sf filled soft
cp filled before
for name in filled soft; do
  expect_exit 2 "$PROGRAM" resolve --regions regions --queue "$name" listings
  expect_text err 'would replace decisions'
  cmp filled before
  [ ! -s out ]
done

# A queue that's a stream is only written to.
expect_exit 0 "$PROGRAM" resolve --regions regions --queue /dev/stderr listings
expect_text err '3,bad,Patna,2 katha'
"$PROGRAM" resolve --regions regions --queue /dev/stdout listings 2> err | cat > out
expect_text out '3,bad,Patna,2 katha'
mkfifo pipe
timeout 20 cat pipe > piped &
expect_exit 0 timeout 20 "$PROGRAM" resolve --regions regions --queue pipe listings
wait
expect_text piped '3,bad,Patna,2 katha'

# A run whose results were lost says so, and leaves the last queue alone.
if [ -w /dev/full ]; then
  echo old > queue
  expect_exit 3 sh -c '"$PROGRAM" resolve --regions regions --queue queue listings > /dev/full'
  expect_text err 'the output is incomplete'
  expect_text queue old
fi

expect_exit 2 "$PROGRAM" to-metric --regions missing '1 acre'
expect_text err 'no such file or folder'

expect_exit 0 "$PROGRAM" --help
expect_text out usage

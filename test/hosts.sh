#!/bin/sh
# Builds the library for C, and runs the programs in hosts/c. It runs in the package's folder.
set -eu

stet build --lib c raingauge.stet -o dist/c

compile() {
  cc -O2 -Wall -Wextra -Werror -iquote dist/c "hosts/c/$1.c" dist/c/libraingauge.a -pthread \
    -o "dist/$1"
}

# README.md's first program is the real one, and its commands print what it says. The library has
# just been built, so the command that releases it is left out.
readme_block() { sed -n "/^\`\`\`$1\$/,/^\`\`\`\$/p" README.md | sed '1d;$d'; }
readme_block c | diff hosts/c/first_storm.c -
readme_block sh | grep -v '^stet release ' | sh -e > dist/first_storm.out
readme_block text | diff - dist/first_storm.out
compile first_storm

compile test_api
dist/test_api

compile ingest
dist/ingest < hosts/c/monsoon.txt > dist/monsoon.out
diff hosts/c/monsoon.expected dist/monsoon.out

# A day's limit is 2000 tips.
printf '1 0 4000\n1 86400 6000\n' | dist/ingest | grep -q '^1 gap: 1000.0 mm'
[ "$(printf '1 0 4000\n1 86400 6001\n' | dist/ingest)" = '1 held: no rain explains the count' ]

# Every held reading is reported alike, even one that's only held because three were before it.
printf '1 0 4000\n1 900 31000\n1 1800 52000\n1 2700 17000\n1 3600 4010\n' | dist/ingest \
  > dist/held.out 2>&1
for _ in 1 2 3 4; do echo '1 held: no rain explains the count'; done | diff - dist/held.out

# A damaged line that follows a good one is refused, and nothing else comes of it.
expect_refused() {
  printf '1 1721001600 4000\n%b' "$1" | dist/ingest > dist/damaged.out
  echo 'line 2 refused: not STATION TIME COUNTER' | diff - dist/damaged.out ||
    { printf 'not refused: %s\n' "$1"; exit 1; }
}

# Cut the line after each of its bytes, and put noise in place of each.
head='' tail='1 1721002500 4000'
while [ -n "$tail" ]; do
  rest=${tail#?}
  for noise in '\0000' '\0377' + - x; do expect_refused "$head$noise$rest\n"; done
  head=$head${tail%"$rest"} tail=$rest
  expect_refused "$head"
done

# Extra blanks and a modem's CR LF aren't damage.
grep -v '^#' hosts/c/monsoon.txt > dist/plain.txt
dist/ingest < dist/plain.txt > dist/plain.out
awk '{ printf " %s\t%s  %s \r\n", $1, $2, $3 }' dist/plain.txt | dist/ingest | diff dist/plain.out -

# Nothing is lost without a word: neither a reading that isn't counted, whatever the reason...
for reading in '1 100 7' '1 900 4001' '1 1800 31000' '1 1800 70000' '1 99999999999 4001' \
    '1 999999999999 4001' '9 1800 4001'; do
  printf '1 0 4000\n1 900 4000\n%s\n' "$reading" | dist/ingest | grep -Eq 'ignored|held|refused' ||
    { echo "dropped in silence: $reading"; exit 1; }
done

# ...nor an alarm that can't be written.
status=0
dist/ingest < hosts/c/monsoon.txt 2> dist/closed.err >&- || status=$?
[ "$status" = 1 ] && grep -q "can't write" dist/closed.err ||
  { echo "output was lost, with exit code $status"; exit 1; }

compile test_load
dist/test_load 1000 120
dist/test_load 10000 3  # That fills its longest period.

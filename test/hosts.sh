#!/bin/sh
# Builds the library for C, and runs the programs in hosts/c. It runs in the package's folder.
set -eu

stet build --lib c raingauge.stet -o dist/c

compile() {
  cc -O2 -Wall -Wextra -Werror -iquote dist/c "hosts/c/$1.c" dist/c/libraingauge.a -pthread \
    -o "dist/$1"
}

compile test_api
dist/test_api

compile ingest
dist/ingest < hosts/c/monsoon.txt > dist/monsoon.out
diff hosts/c/monsoon.expected dist/monsoon.out

# A damaged line that follows a good one is refused, and nothing else comes of it.
expect_refused() {
  printf '1 1721001600 4000\n%b' "$1" | dist/ingest > dist/damaged.out
  echo 'line 2 refused: not STATION TIME COUNTER' | diff - dist/damaged.out ||
    { printf 'not refused: %s\n' "$1"; exit 1; }
}

expect_refused '1 1721002500 40'

compile test_load
dist/test_load 1000 120

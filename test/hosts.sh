#!/bin/sh
# Builds the library for C, and runs the programs in hosts/c. It runs in the package's folder.
set -eu

stet build --lib c raingauge.stet -o dist/c

compile() {
  cc -O2 -Wall -Wextra -Werror -iquote dist/c "hosts/c/$1.c" dist/c/libraingauge.a -pthread \
    -o "dist/$1"
}

compile test_api
dist/test_api

compile ingest
dist/ingest < hosts/c/monsoon.txt > dist/monsoon.out
diff hosts/c/monsoon.expected dist/monsoon.out

compile test_load
dist/test_load 1000 120

#!/bin/sh
# Builds the library for C, and runs its callers. It runs in the package's folder.
set -eu

stet build --lib c shirtpress.stet -o dist/c
compile() {
  cc -O2 -Wall -Wextra -Werror -Idist/c "hosts/c/$1.c" dist/c/shirtpress_rt.c dist/c/libshirtpress.a -pthread -lm -o "dist/$1"
}

compile studio
dist/studio dist/shirts.ppm RYBW... WYRB... RhYhBhW > dist/report.txt
diff hosts/c/studio.expected dist/report.txt
test "$(wc -c < dist/shirts.ppm)" -eq $((15 + 660 * 396 * 3))

status=0
dist/studio dist/shirts.ppm RYX 2> /dev/null || status=$?
test "$status" -eq 2

compile checks
dist/checks

#!/bin/sh
# Builds the library for C, and runs its callers. It runs in the package's folder.
set -eu

# This build proves nothing, so it stays clear of the release in dist/.
stet build --lib c shirtpress.stet -o tmp/hosts/c
compile() {
  cc -O2 -Wall -Wextra -Werror -Itmp/hosts/c "hosts/c/$1.c" tmp/hosts/c/shirtpress_rt.c tmp/hosts/c/libshirtpress.a -pthread -lm -o "tmp/hosts/$1"
}

compile studio
tmp/hosts/studio tmp/hosts/shirts.ppm RYBW... WYRB... RhYhBhW > tmp/hosts/report.txt
diff hosts/c/studio.expected tmp/hosts/report.txt
test "$(wc -c < tmp/hosts/shirts.ppm)" -eq $((15 + 660 * 396 * 3))

status=0
tmp/hosts/studio tmp/hosts/shirts.ppm RYX 2> /dev/null || status=$?
test "$status" -eq 2

compile checks
tmp/hosts/checks

#!/bin/sh
# Builds the library for C, and runs its callers. It runs in the package's folder.
set -eu

# This build proves nothing, so it stays clear of the release in dist/.
stet build --lib c shirtpress.stet -o tmp/hosts/c
compile() {
  cc -O2 -Wall -Wextra -Werror -Itmp/hosts/c "hosts/c/$1.c" tmp/hosts/c/shirtpress_rt.c tmp/hosts/c/libshirtpress.a -pthread -lm -o "tmp/hosts/$1"
}

compile studio
tmp/hosts/studio tmp/hosts/shirts.ppm RYBW... WYRB... RhYhBhW BYRhW.. > tmp/hosts/report.txt
diff hosts/c/studio.expected tmp/hosts/report.txt
test "$(wc -c < tmp/hosts/shirts.ppm)" -eq $((15 + 660 * 576 * 3))

# Counts the red pixels in one line of the picture. Each order's row has 144 lines.
reds() {
  od -An -v -tx1 -j $((15 + $1 * 660 * 3)) -N $((660 * 3)) tmp/hosts/shirts.ppm | tr -d ' \n' | fold -w 6 | grep -c ff0000 || true
}

# Two of the first order's five shirts have a frame. Every reject has a tick, two pixels wide.
test "$(reds 0) $(reds 144) $(reds 288) $(reds 432)" = "264 0 0 0"
test "$(reds 132) $(reds 276) $(reds 420) $(reds 564)" = "250 106 0 0"

status=0
tmp/hosts/studio tmp/hosts/shirts.ppm RYX 2> /dev/null || status=$?
test "$status" -eq 2

compile checks
tmp/hosts/checks

compile heaps
tmp/hosts/heaps

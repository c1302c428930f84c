#!/bin/sh
# Builds the library for C, and runs its callers. It runs in the package's folder.
set -eu

# This build proves nothing, so it stays clear of the release in dist/.
stet build --lib c shirtpress.stet -o tmp/hosts/c
compile() {
  cc -O2 -Wall -Wextra -Werror -Itmp/hosts/c "hosts/c/$1.c" tmp/hosts/c/shirtpress_rt.c tmp/hosts/c/libshirtpress.a -pthread -lm -o "tmp/hosts/$1"
}

# The script carries on after this, and fails at its end.
rm -f tmp/hosts/failures.txt
fail() { echo "$1" | tee -a tmp/hosts/failures.txt >&2; }

compile studio
tmp/hosts/studio tmp/hosts/shirts.ppm RYBW... WYRB... RhYhBhW BYRhW.. > tmp/hosts/report.txt
diff hosts/c/studio.expected tmp/hosts/report.txt
test "$(wc -c < tmp/hosts/shirts.ppm)" -eq $((15 + 660 * 576 * 3))

# Counts the red pixels in one line of the picture. Each order's row has 144 lines.
reds() {
  od -An -v -tx1 -j $((15 + $1 * 660 * 3)) -N $((660 * 3)) tmp/hosts/shirts.ppm | tr -d ' \n' | fold -w 6 | grep -c ff0000 || true
}

# Two of the first order's five shirts have a frame. Every reject has a tick, two pixels wide.
test "$(reds 0) $(reds 144) $(reds 288) $(reds 432)" = "264 0 0 0"
test "$(reds 132) $(reds 276) $(reds 420) $(reds 564)" = "250 106 0 0"

# In the first order, white and blue are blamed equally often. The second has a fan.
tmp/hosts/studio tmp/hosts/tie.ppm YRWYB RhYhBhWf > tmp/hosts/report.txt
diff hosts/c/tie_and_fan.expected tmp/hosts/report.txt

status=0
tmp/hosts/studio tmp/hosts/shirts.ppm RYX 2> /dev/null || status=$?
test "$status" -eq 2

# Runs the studio on some orders, with its output wherever the caller has sent it. It has to say
# that the report can't be written, exit with 1, and still draw the same picture.
loses_report() {
  how=$1
  shift
  tmp/hosts/studio tmp/hosts/whole.ppm "$@" > /dev/null
  rm -f tmp/hosts/lost.ppm
  status=0
  tmp/hosts/studio tmp/hosts/lost.ppm "$@" 2> tmp/hosts/errors.txt || status=$?
  test "$status" -eq 1 || fail "$how: the studio exits with $status"
  test "$(cat tmp/hosts/errors.txt)" = "studio: the report: can't be written" || fail "$how: the studio doesn't say so"
  cmp -s tmp/hosts/whole.ppm tmp/hosts/lost.ppm || fail "$how: the picture is lost or changed"
}

# A short report is written as the studio ends, and one of 50 orders fills its buffer before that.
rm -f tmp/hosts/pipe
mkfifo tmp/hosts/pipe
for orders in RYBW "$(yes . | head -n 50)"; do
  size=$(tmp/hosts/studio tmp/hosts/whole.ppm $orders | wc -c)
  loses_report "$size bytes to a full device" $orders > /dev/full
  loses_report "$size bytes to a closed output" $orders >&-
  loses_report "$size bytes to a pipe that nobody reads" $orders 3<> tmp/hosts/pipe > tmp/hosts/pipe 3<&-

  # No file may pass 16 MiB, so there's room for none of the report, or for all but its last byte.
  for room in 0 $((size - 1)); do
    truncate -s $((16 * 1024 * 1024 - room)) tmp/hosts/cut.txt
    (ulimit -f 32768 && loses_report "$size bytes to a file with room for $room" $orders >> tmp/hosts/cut.txt)
  done
done

# A picture that can't be opened or written doesn't hide a lost report, or the other way round.
for picture in tmp/hosts/missing/shirts.ppm /dev/full; do
  status=0
  tmp/hosts/studio $picture RYBW > /dev/full 2> tmp/hosts/errors.txt || status=$?
  test "$status $(cut -d : -f 2 tmp/hosts/errors.txt | tr -d '\n')" = "1  $picture the report" || fail "$picture: the studio doesn't tell of both"
done

compile checks
tmp/hosts/checks

# The rule on heaps covers every function in the header. So heaps.c has to call each one, and the
# studio, whose presses have heaps, may only call one inside shirtpress_TRY.
names=$(sed -n 's/^static inline [^(]* \(shirtpress_[A-Za-z0-9_]*\)(.*/\1/p' tmp/hosts/c/shirtpress.h)
test -n "$names"
for name in $names; do
  grep -q "$name(" hosts/c/heaps.c || fail "heaps.c never calls $name"
  if grep "$name(" hosts/c/studio.c | grep -qv 'TRY(&heap, '; then fail "the studio calls $name without its heap"; fi
done

# The header has to have, word for word, the paragraph of README.md that has this title in bold.
said_alike() {
  paragraph=$(grep "^\*\*$1\*\* " README.md) || { fail "README.md doesn't say: $1"; return; }
  sed -n 's|^ *// ||p' tmp/hosts/c/shirtpress.h | tr '\n' ' ' | grep -qF "$paragraph" || fail "the header differs from README.md on: $1"
}

said_alike "Whatever a call returns keeps to that call's heap."
said_alike "What's lost stays lost."
said_alike 'Leave blank rows below the art.'
said_alike 'Closed mesh must be exactly 0.'

compile heaps
tmp/hosts/heaps

test ! -e tmp/hosts/failures.txt

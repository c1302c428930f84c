#!/bin/sh
# The rule on heaps.
. test/common.sh
compile heaps
expect_status 0 "$work/heaps"

# The rule covers every function in the header. So heaps.c has to call each one, and the studio, whose presses have
# heaps, may only call one inside shirtpress_TRY.
names=$(sed -n 's/^static inline [^(]* \(shirtpress_[A-Za-z0-9_]*\)(.*/\1/p' "$header")
test -n "$names" || fail "no functions were found in the header"
for name in $names; do
  grep -q "$name(" hosts/c/heaps.c || fail "heaps.c never calls $name"
  if grep "$name(" hosts/c/studio.c | grep -qvE 'TRY\(&?heap, '; then fail "the studio calls $name without its heap"; fi
done

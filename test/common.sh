# What the scripts beside this one share. Each runs in the package's folder, and begins by reading this.
set -eu

# The scripts run side by side, so each has its own folder, with its own build of the library. That build proves
# nothing, so it stays clear of the release in dist/.
work=tmp/$(basename "$0" .sh)
rm -rf "$work"
stet build --lib c shirtpress.stet -o "$work/c"
header=$work/c/shirtpress.h

# Builds hosts/c/NAME.c as $work/NAME.
compile() {
  cc -O2 -Wall -Wextra -Werror -I"$work/c" "hosts/c/$1.c" "$work/c/shirtpress_rt.c" "$work/c/libshirtpress.a" \
    -pthread -lm -o "$work/$1"
}

# Says what failed. The script carries on, and fails at its end. Failures go in a file, since some come from subshells.
fail() { echo "$1" | tee -a "$work/failures.txt" >&2; }
trap 'test ! -e "$work/failures.txt" || exit 1' EXIT

# Takes what's being checked, its value, and the value that it should have.
expect() { test "$2" = "$3" || fail "$1 is '$2', and should be '$3'"; }

# Takes the status that a command should exit with, and then the command. Its errors go to $work/errors.txt.
expect_status() {
  wanted=$1
  shift
  status=0
  "$@" 2> "$work/errors.txt" || status=$?
  test "$status" -eq "$wanted" || fail "$*: exits with $status, and not $wanted: $(cat "$work/errors.txt")"
}

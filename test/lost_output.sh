#!/bin/sh
# What the studio does when its report or its picture can't be written.
. test/common.sh
compile studio

# Runs the studio on some orders, with its output wherever the caller has sent it. It has to say that the report
# can't be written, exit with 1, and still draw the picture that's in whole.ppm.
loses_report() {
  how=$1
  shift
  rm -f "$work/lost.ppm"
  status=0
  "$work/studio" "$work/lost.ppm" "$@" 2> "$work/errors.txt" || status=$?
  expect "$how: the status" $status 1
  expect "$how: the message" "$(cat "$work/errors.txt")" "studio: the report: can't be written"
  cmp -s "$work/whole.ppm" "$work/lost.ppm" || fail "$how: the picture is lost or changed"
}

# The most that a file may hold, which is more than any of these pictures needs. ulimit counts it in blocks.
file_limit=$((16 * 1024 * 1024)) block=512
mkfifo "$work/pipe"

# A short report is written as the studio ends, and one of 50 orders fills its buffer before that.
for orders in RYBW "$(yes . | head -n 50)"; do
  expect_status 0 "$work/studio" "$work/whole.ppm" $orders > "$work/whole.txt"
  size=$(wc -c < "$work/whole.txt")
  loses_report "$size bytes to a full device" $orders > /dev/full
  loses_report "$size bytes to a closed output" $orders >&-
  loses_report "$size bytes to a pipe that nobody reads" $orders 3<> "$work/pipe" > "$work/pipe" 3<&-

  # There's room for none of the report, or for all but its last byte.
  for room in 0 $((size - 1)); do
    truncate -s $((file_limit - room)) "$work/cut.txt"
    (
      ulimit -f $((file_limit / block))
      loses_report "$size bytes to a file with room for $room" $orders >> "$work/cut.txt"
    )
  done
done

# A picture that can't be opened or written doesn't hide a lost report, or the other way round.
for picture in "$work/missing/shirts.ppm" /dev/full; do
  expect_status 1 "$work/studio" "$picture" RYBW > /dev/full
  expect "what the studio says it lost" "$(cut -d : -f 2 "$work/errors.txt" | tr -d '\n')" " $picture the report"
done

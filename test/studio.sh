#!/bin/sh
# The studio's report, and the marks in its picture.
. test/common.sh
compile studio
picture=$work/shirts.ppm

# Takes the name of a report in hosts/c, and then the orders that should give it.
expect_report() {
  name=$1
  shift
  expect_status 0 "$work/studio" "$picture" "$@" > "$work/report.txt"
  diff "hosts/c/$name.expected" "$work/report.txt" || fail "the report on $* isn't $name.expected"
}

expect_status 2 "$work/studio" "$picture" RYX

# In the first order, white and blue are blamed equally often. The second has a fan.
expect_report tie_and_fan YRWYB RhYhBhWf

# These are README.md's orders, and the rest of this script looks at their picture.
expect_report studio RYBW... WYRB... RhYhBhW BYRhW..

# Each order has a row of five tiles, which are a shirt and its frame. Beneath them are the ticks, and then a gap.
orders=4 shirt_side=128 gap=4 tick_width=2 tick_height=8 pixel_bytes=3
tile=$((shirt_side + gap))
width=$((5 * tile))
row_height=$((tile + tick_height + gap))
height=$((orders * row_height))
line_bytes=$((width * pixel_bytes))
header_bytes=$(printf 'P6\n%d %d\n255\n' $width $height | wc -c)
expect "the picture's size" "$(wc -c < "$picture")" $((header_bytes + height * line_bytes))

# Takes an order's number and a line of its row, and counts the red pixels there.
reds() {
  od -An -v -tx1 -j $((header_bytes + ($1 * row_height + $2) * line_bytes)) -N $line_bytes "$picture" |
    tr -d ' \n' | fold -w $((2 * pixel_bytes)) | grep -c ff0000 || true
}

# Takes an order's number, how many of its five shirts have a red frame, and how many rejects it has.
expect_marks() {
  expect "the red in order $1's frames" "$(reds "$1" 0)" $(($2 * tile))
  expect "the red in order $1's ticks" "$(reds "$1" $tile)" $(($3 * tick_width))
}

expect_marks 0 2 125
expect_marks 1 0 53
expect_marks 2 0 0
expect_marks 3 0 0

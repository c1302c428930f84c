#!/bin/sh
# The calls that the studio doesn't make, and a large press.
. test/common.sh
compile checks
expect_status 0 "$work/checks"

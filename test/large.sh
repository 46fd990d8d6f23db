#!/bin/sh
# Fills the built server with 3,000 items, and checks and times what the screens would read.
# Then imports as many into an empty register, and the largest file that the limits allow.
cd "$(dirname "$0")/.." || exit
exec node test/large.mjs "$PROGRAM"

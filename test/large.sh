#!/bin/sh
# Fills the built server with 3,000 items, and checks and times what the screens would read.
cd "$(dirname "$0")/.." || exit
exec node test/large.mjs "$PROGRAM"

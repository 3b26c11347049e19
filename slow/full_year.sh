#!/bin/sh
# Runs test/large_book.py with its forty cars reserved for a whole year, which is 4,800 reservations.
# It takes a few minutes to make them, so the gate leaves it out. Run `stet build` first.
cd "$(dirname "$0")/.." || exit
export PORT="${PORT:-8099}"
PROGRAM=tmp/main URL="http://127.0.0.1:$PORT" exec test/large_book.py 119

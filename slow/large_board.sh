#!/bin/sh
# Runs test/large_board.py at its full size. Run `stet build` first.
cd "$(dirname "$0")/.." || exit
FULL_SIZE=1 PROGRAM=tmp/main PORT="${PORT:-8090}" exec test/large_board.py

#!/bin/sh
# Runs test/large.py with 67,500 of the longest exceptions, which no request has room to copy.
# It also has 1,500 clients keep their values for all 20 settings of a release.
# It takes over two minutes, so the gate leaves it out. Run `stet build` first.
cd "$(dirname "$0")/.." || exit
export PROGRAM="${PROGRAM:-tmp/main}" PORT="${PORT:-8099}" EXCEPTIONS=50
URL="http://127.0.0.1:$PORT" exec test/large.py

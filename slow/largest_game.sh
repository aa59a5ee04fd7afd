#!/bin/sh
# Runs test/game.py with every possession full. It needs PROGRAM, and a free port in PORT.
set -e
exec "$(dirname "$0")/../test/game.py" 99

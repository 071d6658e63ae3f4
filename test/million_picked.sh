#!/bin/sh
# Picks records by patterns among a million, with the built program, $PROGRAM.
exec "$(dirname "$0")/million.py" picked_wing all_picked

#!/bin/sh
# Runs the built program, $PROGRAM, on the slowest graphs of a million records that we know of.
set -e

program=$(realpath "$PROGRAM")
script=$(realpath "$(dirname "$0")/../test/million.py")
folder=$(mktemp -d)
trap 'rm -r "$folder"' EXIT
cd "$folder"
PROGRAM=$program "$script" worst_case protector_chain

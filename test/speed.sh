#!/bin/sh
# Runs the checks in tests/speed, optimized as a user's program would be.

set -eu

scratch=$(mktemp -d)
trap 'rm -rf "$scratch"' EXIT

stet build tests/speed/main.stet -o "$scratch/speed"
"$scratch/speed"

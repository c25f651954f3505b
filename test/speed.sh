#!/bin/sh
# Runs the checks in speed/, optimized as a user's program would be.

set -eu

scratch=$(mktemp -d)
trap 'rm -rf "$scratch"' EXIT

stet build test/speed/main.stet -o "$scratch/speed"
"$scratch/speed"

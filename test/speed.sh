#!/bin/sh
# Runs bench/speed.stet, optimized as a user's program would be.

set -eu

scratch=$(mktemp -d)
trap 'rm -rf "$scratch"' EXIT

stet build bench/speed.stet -o "$scratch/speed"
"$scratch/speed"

#!/bin/sh
# Proves the laws in a user's project.

set -eu

. test/setup.inc

# Between them the laws make every call, so this proves the package's claims as a user's own
# `stet prove` does, without the longer search that `prove deps` falls back on.
begin "A program can state every law in proved.stet with the public terms, and rely on it."
{
  echo 'import charts/viewport {'
  sed '1,/^import \.\/viewport {$/d' "$package/proved.stet"
  echo 'fn main() {}'
} > src/main.stet
passes prove

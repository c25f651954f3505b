#!/bin/sh
# Proves the whole package in a user's project.

set -eu

. test/setup.inc

begin "Every claim of the installed copy is proved."
passes prove deps

#!/bin/sh
# Proves the whole package in a user's project. This is apart from install.sh so that each takes
# under a minute.

set -eu

. test/setup.inc

begin "Every claim of the installed copy is proved."
passes prove deps

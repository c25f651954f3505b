#!/bin/sh
# Builds libraries on the package, and adds them to a user's project that has the package too.

set -eu

. test/setup.inc

# Makes a library with this source, as its author would on another machine, and then adds it.
add_library() {
  (
    export STET_CACHE="$scratch/author-cache"
    cd ..
    stet new widget package empty > /dev/null
    cd widget
    passes add "$package" charts/viewport
    cat > widget.stet
    passes check
  )
  passes add ../widget mine/widget
  [ "$(tail -n 1 "$scratch/log")" = "add: passed." ] || fail "stet add passed with a remark"
  if grep -qi 'unproved\|not proved' "$scratch/log"; then fail "stet add left something unproved"; fi
}

begin "A library that takes one frame can be added."
add_library <<'END'
pub module

import charts/viewport { Viewport }

pub fn first_top() -> F64 {
  var chart = Viewport()
  chart.frame(1s).values.high
}
END

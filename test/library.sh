#!/bin/sh
# Builds libraries on the package, and adds them to a user's project that has the package too.

set -eu

. test/setup.inc

# Makes a library with this source, as its author would on another machine, and then adds it.
add_library() {
  (
    export STET_CACHE="$scratch/author-cache"
    cd ..
    stet new widget package empty > /dev/null
    cd widget
    passes add "$package" charts/viewport
    cat > widget.stet
    passes check
  )
  passes add ../widget mine/widget
  [ "$(tail -n 1 "$scratch/log")" = "add: passed." ] || fail "stet add passed with a remark"
  if grep -Eqi '(un|not )proved' "$scratch/log"; then fail "stet add left something unproved"; fi
}

begin "A library that takes one frame can be added."
add_library <<'END'
pub module

import charts/viewport { Viewport }

pub fn first_top() -> F64 {
  var chart = Viewport()
  chart.frame(1s).values.high
}
END

# Whatever a library calls, adding it then has nothing of this package's to prove.
begin "No guard in the package needs a claim."
cd "$package"
passes check -v
tail -n 1 "$scratch/log" | grep -q "try [0-9]* claims, which" || fail "some guards need claims"

begin "A library that makes every call can be added."
{
  printf 'pub module\n\nimport charts/viewport {\n'
  sed '1,/^import \.\/viewport {$/d; s/^pub fn/fn/' "$package/proved.stet"
  echo 'pub fn points_after(calls: [Call]) -> Int {'
  echo '  var chart = Viewport()'
  echo '  make_all(edit chart, calls)'
  echo '  chart.line("cpu").size'
  echo '}'
} | add_library

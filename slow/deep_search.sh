#!/bin/sh
# Gives the search enough effort to get over 3,000 jobs deep, in Wasm, where the stack is small.
# Run it from the project's top. It takes up to a minute.
set -eu

mkdir -p tmp/deep_search
trap 'rm -rf tmp/deep_search' EXIT

cat > tmp/deep_search/deep.tests <<'END'
import /test/large

// There are 3,570 pairs of 85 tools.
test "a large effort doesn't run out of stack" {
  set_time_limit(600s)
  large.check_deepest_search(85)
}
END

stet test tmp/deep_search/deep.tests --wasm

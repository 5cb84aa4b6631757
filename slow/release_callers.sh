#!/bin/sh
# Releases each program in callers/ from a separate project that adds the package, and runs it.
# Inside the package, they're proved even where such a release is refused.
set -eu

package=$(cd "$(dirname "$0")/.." && pwd)
scratch=$(mktemp -d)
trap 'rm -rf "$scratch"' EXIT

stet new "$scratch/caller" tool empty >/dev/null
cd "$scratch/caller"
stet add "$package" local/settling

# expect_output NAME OUTPUT [ARGUMENT...]
expect_output() {
  name=$1 expected=$2
  shift 2
  sed 's|^import settling|import local/settling|' "$package/callers/$name.stet" >src/main.stet
  stet release
  printed=$(out/main "$@")
  if [ "$printed" != "$expected" ]; then
    echo "$name printed: $printed" >&2
    exit 1
  fi
}

expect_output fairest_only "50 and 50"
expect_output fairest_percent "50 and 50"
expect_output settle_percent "50 and 50"
expect_output everything "3 corners
50 points to 50
150 units to 90
80 points to 20
0 points to 100
80 points to 20
0 and 30 below
20 points to 80
30 and 0 below" 1 1 240 80 80

#!/bin/sh
# The example in README.md runs as shown, and prints what the README says.
set -eu

# Prints the README's fenced block of this kind.
block() { sed -n "/^\`\`\`$1\$/,/^\`\`\`\$/p" README.md | sed '1d;$d'; }

mkdir -p tmp
trap 'rm -f tmp/readme.stet' EXIT
block stet | sed 's|^import local/settling|import settling|' >tmp/readme.stet
printed=$(stet run tmp/readme.stet)
if [ "$printed" != "$(block text)" ]; then
  echo "the example printed: $printed" >&2
  exit 1
fi

#!/bin/sh
# Runs each program in README.md, and checks that it prints what its comment says.
set -eu

mkdir -p tmp
examples=$(mktemp -d tmp/readme_XXXXXX)
trap 'rm -rf "$examples"' EXIT

awk -v folder="$examples" '
  /^```stet$/ { file = folder "/example" ++count ".stet"; next }
  /^```$/ { file = "" }
  file { sub("import vendor/", "import "); print > file }
' README.md

for example in "$examples"/*.stet; do
  expected=$(sed -n 's|.*// Prints ||p' "$example")
  printed=$(stet run "$example")
  if [ "$printed" != "$expected" ]; then
    echo "$(basename "$example") printed \"$printed\", and not \"$expected\"" >&2
    exit 1
  fi

  echo "ok: $printed"
done

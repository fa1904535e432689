#!/bin/sh
# Usage: release.sh PACKAGE PROGRAM...
#
# Releases programs that rely on the package's claims, each in a project of its own that adds the
# package as README.md says. A release proves those claims again, without proofs/found, and can
# refuse one that's proved in the package's own folder. Each program has to print "fr".
set -eu

package=$1
shift
top=$PWD
scratch=$(mktemp -d)
trap 'rm -rf "$scratch"' EXIT

for program; do
  name=$(basename "$program" .stet)
  cd "$scratch"
  stet new "$name" tool empty > /dev/null
  cd "$name"
  stet add "$package" vendor/langtag > /dev/null
  sed 's|^import langtag|import vendor/langtag|' "$top/$program" > src/main.stet
  stet release -o out/caller

  printed=$(out/caller)
  if [ "$printed" != fr ]; then
    echo "$program printed \"$printed\"" >&2
    exit 1
  fi

  echo "ok: $program"
done

#!/bin/sh
# The part of slow/outside.sh that's quick enough for the gate. `stet add` takes two minutes to
# check the package's own `must` line, which `stet prove` has done, so this adds a copy without it.
set -eu

copy=$(mktemp -d)
trap 'rm -rf "$copy"' EXIT
cp ./*.stet "$copy"
for folder in choose words proofs; do
  mkdir "$copy/$folder"
  cp "$folder"/*.stet "$copy/$folder"
done

sed '/^must only panic explicitly$/d' langtag.stet > "$copy/langtag.stet"

callers/release.sh "$copy" callers/index.stet

#!/bin/sh
# The part of slow/outside.sh that's quick enough for the gate. `stet add` takes two minutes to
# check the package's own `must` line, which `stet prove` has done, so this adds a copy without it.
set -eu

copy=$(mktemp -d)
trap 'rm -rf "$copy"' EXIT
mkdir "$copy/proofs"
cp ./*.stet "$copy"
cp proofs/*.stet "$copy/proofs"
sed '/^must only panic explicitly$/d' langtag.stet > "$copy/langtag.stet"

callers/release.sh "$copy" callers/index.stet

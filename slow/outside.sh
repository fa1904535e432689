#!/bin/sh
# Releases programs that rely on all the package's promises. Run it from the package's top after
# changing a claim, a spec function or a lemma. It takes a few minutes, so the gate doesn't run it.
exec callers/release.sh "$PWD" callers/*.stet

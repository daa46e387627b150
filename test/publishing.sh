#!/bin/sh
# Publishes the package to an empty folder, and checks that programs may assume all of its claims.

set -eu
work=$(mktemp -d)
trap 'rm -rf "$work"' EXIT

# Publishing writes into the package's folder, which other scripts are reading, so use a copy.
mkdir "$work/package" "$work/published"
cp -R ./*.stet ./*.tests proofs tests "$work/package"
cd "$work/package"

stet publish "$work/published" alignment 1.0.0 >"$work/log" 2>&1 &&
  grep -q 'will assume its claims' "$work/log" &&
  ! grep -q -e 'not-assumed' -e 'will have to prove' "$work/log" || {
  cat "$work/log" >&2
  exit 1
}

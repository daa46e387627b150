#!/bin/sh
# Publishes the package to an empty folder, and checks that programs may assume all of its claims.

set -eu
folder=$(mktemp -d)
trap 'rm -rf "$folder"' EXIT

if ! report=$(stet publish "$folder" alignment 1.0.0 2>&1) ||
  echo "$report" | grep -q -e 'warning:' -e 'will have to prove'; then
  echo "$report" >&2
  exit 1
fi

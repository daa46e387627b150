#!/bin/sh
# Importers can't assume a claim that's only proved "for values that code can hold", as happens when
# a lemma passes its own Str to code. This is the quick part of what slow/publishing.sh checks.

set -eu
report=$(stet prove -v 2>&1) || {
  echo "$report" >&2
  exit 1
}

! echo "$report" | grep 'for values that code can hold' >&2

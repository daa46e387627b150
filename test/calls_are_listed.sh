#!/bin/sh
# Checks that helpers/calls.sh uses each of the package's calls, so that the scripts which release
# those calls can't miss a new one.

set -eu
. test/helpers/calls.sh

interface=$(stet doc alignment.stet --quiet)
for call in $(echo "$interface" | sed -n 's/[(<].*//; s/^pub .*fn .*[. ]//p; s/^pub fn //p'); do
  echo "$all_calls" | grep -q "[. ]$call(" || {
    echo "test/helpers/calls.sh has no use of $call" >&2
    exit 1
  }
done

#!/bin/sh
# Releases a program for each of the package's calls. A release only proves the claims that its
# program needs, so a call could pass among the others and still be refused alone.

. test/helpers/importer.sh
. "$package/test/helpers/calls.sh"

status=0
while read -r call; do
  release_calls 'type Item = u8' 'n' "$call" || status=1
done <<END
$all_calls
END
exit $status

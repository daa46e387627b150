#!/bin/sh
# Releases a program that makes all of the package's calls, for several kinds of items. An importer
# proves the generic calls' guards again for its own items, which no check in this folder does.

. test/importer.sh
. "$package/test/calls.sh"

release_calls 'type Item = u8' 'n' "$all_calls"
release_calls 'type Item = Int' 'n' "$all_calls"
release_calls 'type Item = Text' '"{n}"' "$all_calls"

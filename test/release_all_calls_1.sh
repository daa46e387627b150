#!/bin/sh
# Releases a program that makes all of the package's calls, for several kinds of items. An importer
# proves the generic calls' guards again for its own items, which no check in this folder does.
#
# The kinds are split between this and release_all_calls_2.sh, so that each takes under a minute.

. test/helpers/importer.sh
. "$package/test/helpers/calls.sh"

release_calls 'type Item = u8' 'n' "$all_calls"
release_calls 'type Item = Int' 'n' "$all_calls"
release_calls 'type Item = Text' '"{n}"' "$all_calls"

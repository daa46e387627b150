#!/bin/sh
# The second half of release_all_calls_1.sh, for floats and for items that can't be copied.

. test/helpers/importer.sh
. "$package/test/helpers/calls.sh"

release_calls 'type Item = F64' 'F64(n)' "$all_calls"
release_calls 'unique type Item { n: u8 }' 'Item { n }' "$calls_for_any_items"

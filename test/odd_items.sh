#!/bin/sh
# Does what all_calls.sh does, for floats and for items that can't be copied.

. test/importer.sh
. "$package/test/calls.sh"

release_calls 'type Item = F64' 'F64(n)' "$all_calls"
release_calls 'unique type Item { n: u8 }' 'Item { n }' "$calls_for_any_items"

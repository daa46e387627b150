#!/bin/sh
# Publishes the package to an empty folder, and checks that programs can rely on its proofs.
# It takes over a minute, so the gate leaves it out. Run it from the package's folder.

. test/helpers/importer.sh
. "$package/test/helpers/calls.sh"

# Publishing writes into the package's folder, which other scripts are reading, so use a copy.
mkdir "$work/package" "$work/published"
cp -R "$package"/*.stet "$package"/*.tests "$package/proofs" "$package/tests" "$work/package"
(cd "$work/package" && quietly stet publish "$work/published" alignment 1.0.0)
grep -q 'will assume its claims' "$work/log" &&
  ! grep -q -e 'not-assumed' -e 'will have to prove' "$work/log" || {
  cat "$work/log" >&2
  exit 1
}

# A program that trusts what was published can still make any call, and can build on its claims.
quietly stet add "$work"/published/*.tar local/alignment
entries=$(sed 's|^package local/alignment .*|& trusted|' package.stet)
echo "$entries" >package.stet
release_calls 'type Item = u8' 'n' "$all_calls"

release "a claim that rests on the package's" <<'END'
import local/alignment { Alignment }

fn tidy(edit rows: Alignment<Text>, group: [Str]) {
  claim rows.has_items_of(old rows)

  rows.pack_group(group, rows.all_columns(), :left)
  rows.drop_blank_columns(rows.all_columns())
}

fn main() {
  var rows = Alignment<Text>.new()
  rows.add_padded("a", ["moon", "-", "sea"], "-")
  tidy(edit rows, ["a"])
  Console.print("{rows.width}")
}
END
expect_output 2

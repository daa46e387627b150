// Keeps a copy before each gap edit of 20 rows of 5 million bases. The bases take 100 MB, so the
// copies have to share them.

import alignment { Alignment, Span }
import unix { Process }
import ./helpers/checks { confirm }

const row_size = 5_000_000

fn check_memory() {
  :ok(_, _, peak) = Process.resource_usage() else panic("the peak memory can't be read")
  confirm(peak < 300_000_000, "the program's memory, which reached {peak.with_commas()} bytes")
}

fn edit_in_every_way(edit rows: Alignment<u8>, name: Str, edit copies: List<Alignment<u8>>) {
  names = rows.names()
  group = names.map(other => other[..])
  for step in 0..8 {
    copies.push(rows)
    match step {
      0 => rows.open_gap(name, 100, 2)
      1 => rows.close_gap(name, 100)
      2 => rows.slide(name, rows.positions_in(name, Span(90, 100)), 1)
      3 => rows.open_group_gap(group, 200, 4)
      4 => rows.close_group_gap(group, 200)
      5 => rows.slide_group(group, Span(150, 200), 1)
      6 => rows.pack_group(group, rows.all_columns(), :right)
      else => rows.drop_blank_columns(rows.all_columns())
    }

    check_memory()
  }
}

fn main() {
  var rows = Alignment<u8>.new(), copies = List<Alignment<u8>>()
  for row in 0..20 {
    rows.add_row("{row}", List.filled_by(row_size, at => "ACGT"[at % 4]))
  }

  for _ in 0..30 {
    copies.push(rows)
    rows.open_gap("0", 0)
    check_memory()
  }

  confirm(rows.width == row_size + 30, "the last width")
  for step, kept in copies { confirm(kept.width == row_size + step, "a copy's width") }

  // Any kind of edit may follow, in the original or in a copy, and in any of the rows.
  for name in rows.names() { edit_in_every_way(edit rows, name, edit copies) }
  var branch = copy copies[0]
  for name in rows.names() { edit_in_every_way(edit branch, name, edit copies) }
  confirm(copies[0].gaps("0").is_empty(), "the copy that was branched from")
}

// Edits, joins and cuts rows of two million items, with a run of gaps between every two, and checks
// where the items end up. A step that took quadratic time wouldn't finish.

import alignment { Alignment, Span }
import ./helpers/checks { confirm }

const size = 2_000_000

// The common row has `gap` gaps after each item, and the other row has an item in every column.
fn striped(name: Str, gap: Int) -> Alignment<u8> {
  var rows = Alignment<u8>.new()
  stride = gap + 1
  gaps = List.filled_by(size, at => Span(at * stride + 1, (at + 1) * stride))
  rows.add_row("common", List.filled(size, u8('G')), gaps)
  rows.add_row(name, List.filled(size * stride, u8('T')))
  rows
}

fn main() {
  // Each four columns are now the common item, one of a's alone, and two of b's alone.
  var rows = striped("a", 1).join(striped("b", 2), "common")
  confirm(rows.width == 4 * size, "the joined width")
  for at in 0..size - 1 {
    confirm(rows.carry("a", 2 * at, "b") == :item(3 * at), "an item that faces an item")
    confirm(rows.carry("a", 2 * at + 1, "b") == :gap(3 * at, 3 * at + 1), "one that faces a gap")
  }

  // A gap this long could never be stored a cell at a time.
  rows.open_gap("common", 0, 1 << 50)
  confirm(rows.slide("common", Span(0, size), Int.min_value()) == -(1 << 50), "the slide")
  rows.cut(Span(4 * size, rows.width))

  piece = rows.cut(Span(4, 4 * size - 4))
  confirm(piece.gaps("common").size == size - 2, "the piece's gaps")
  confirm(rows.padded("common", rows.all_columns(), '-') == "G---G---".bytes, "the common row")
  confirm(rows.padded("b", rows.all_columns(), '-') == "T-TTT-TT".bytes, "row b")
}

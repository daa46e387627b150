// Keeps a copy before each of 30 edits of 20 rows of 5 million bases. The bases take 100 MB, so the
// copies have to share them.

import alignment { Alignment }
import unix { Process }

const row_size = 5_000_000

fn confirm(holds: Bool, what: Str) {
  if not holds { panic("wrong: {what}") }
}

fn check_memory() {
  :ok(_, _, peak) = Process.resource_usage() else panic("the peak memory can't be read")
  confirm(peak < 300_000_000, "the program's memory, which reached {peak.with_commas()} bytes")
}

fn main() {
  var rows = Alignment<u8>.new(), copies = List<Alignment<u8>>()
  for row in 0..20 { rows.add_row("{row}", List.filled_by(row_size, at => "ACGT"[at % 4])) }

  for _ in 0..30 {
    copies.push(rows)
    rows.open_gap("0", 0)
    check_memory()
  }

  confirm(rows.width == row_size + 30, "the last width")
  for step, kept in copies { confirm(kept.width == row_size + step, "a copy's width") }
}

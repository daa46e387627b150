#!/bin/sh
# Releases a program that closes a group's gap, which importers once couldn't do, and checks what it
# prints.

. test/helpers/importer.sh

# The arguments are the items' type, the cells A, - and C, and what the program should print.
close_a_gap() {
  release "a group's close, with items of type $1" <<END
import local/alignment { Alignment }

fn main() {
  cells: List<$1> = [$2]
  var rows = Alignment<$1>.new()
  rows.add_padded("a", cells, cells[1])
  rows.close_group_gap(["a"], 1)
  closed = rows.padded("a", rows.all_columns(), cells[1])
  Console.print("{rows.width}: {closed.map(cell => "{cell}").join(" ")}")
}
END
  expect_output "$3"
}

close_a_gap u8 "'A', '-', 'C'" '3: 65 67 45'
close_a_gap Int '1, 0, 3' '3: 1 3 0'
close_a_gap Text '"A", "-", "C"' '3: A C -'

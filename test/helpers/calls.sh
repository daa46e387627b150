# Writes programs that make the package's calls. `release_calls` needs importer.sh.

# A use of each call. `rows` has the row a, and `make` returns an item. The calls in the first list
# take any items, and those in the second need ones that can be copied.
calls_for_any_items='_ = Alignment<Item>.new().width
_ = Span.new(0, 1).has(0)
rows.add_row("b", [make(1)], [Span(0, 1)])
_ = rows.names()
_ = rows.has("a")
_ = rows.all_columns()
_ = rows.items("a").size
_ = rows.gaps("a")
_ = rows.column_of("a", 0)
_ = rows.locate("a", 0)
_ = rows.carry("a", 0, "a")
_ = rows.carry_span("a", Span(0, 1), "a")
_ = rows.columns_of("a", Span(0, 1))
_ = rows.positions_in("a", Span(0, 1))
rows.open_gap("a", 1)
rows.close_gap("a", 1)
rows.slide("a", Span(1, 2), 1)
rows.open_group_gap(["a"], 1)
rows.close_group_gap(["a"], 1)
rows.slide_group(["a"], Span(0, 1), 1)
rows.pack_group(["a"], Span(0, 3), :left)
_ = rows.blank_columns(["a"])
rows.drop_blank_columns(Span(0, 3))
_ = [copy rows, copy rows].size'

calls_that_copy='rows.add_padded("b", [make(1), make(0)], make(0))
_ = rows.remove_row("a")
_ = rows.column(0)
_ = rows.padded("a", Span(0, 3), make(0))
_ = rows.slice(Span(0, 1))
rows.cut(Span(0, 1))
_ = rows.join(rows, "a")
_ = rows == sample()'

all_calls="$calls_for_any_items
$calls_that_copy"

# Releases and runs a program that makes some calls. The first argument declares Item, the second
# makes one from the number n, and the third has a call on each line.
release_calls() {
  release "$1, with the calls
$3" <<END
import local/alignment { Alignment, Problem, Span }

$1

fn make(n: u8) -> Item { $2 }

fn sample() -> Alignment<Item> {
  var rows = Alignment<Item>.new()
  rows.add_row("a", [make(1), make(2)], [Span(1, 2)])
  rows
}

fn report(take rows: Alignment<Item>, call: fn(edit Alignment<Item>) fails Problem) {
  call(edit rows)
  Console.print("{rows.width}")
}

fn main() {
$(echo "$3" | sed 's/.*/  report(sample(), rows => { & })/')
}
END
  quietly out/main
}

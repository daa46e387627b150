// Two scholars have each compared a copy of a verse with the same manuscript, A. This lines up
// their work by hand, joins it, and then compares the two copies with each other.

import alignment { Alignment, Span }

fn words(line: Str) -> List<Text> { line.words().map(word => "{word}") }

fn show(title: Str, rows: Alignment<Text>) {
  Console.print(title)
  for name in rows.names() {
    cells = rows.padded(name, rows.all_columns(), "-").map(word => word.pad_end(7))
    Console.print("  {name}  {cells.join("").trim_end()}")
  }
}

fn main() {
  verse = words("the moon rose over the sea")

  var first = Alignment<Text>.new()
  first.add_row("A", verse)
  first.add_row("B", words("the pale moon rose over the sea"))
  first.open_gap("A", 1)
  show("B adds a word, so open a gap in A:", first)

  var second = Alignment<Text>.new()
  second.add_row("A", verse)
  second.add_row("C", words("the moon over the waves"))
  moved = second.slide("C", Span(2, 5), 10)
  show("C drops a word, so slide its ending as far as it goes, which is {moved}:", second)

  var all = first.join(second, "A")
  show("Join the two through A:", all)

  b = all.items("B")
  c = all.items("C")
  Console.print("Carry words from B to C:")
  for position in [3, 6] {
    faces = match all.carry("B", position, "C") {
      :item(faced) => c[faced]
      :gap(before, after) => {
        left = before.map(at => c[at]) else "the start"
        right = after.map(at => c[at]) else "the end"
        "a gap between {left} and {right}"
      }
    }

    Console.print("  {b[position]} faces {faces}")
  }

  span = all.carry_span("B", Span(1, 5), "C")
  Console.print("  {b[1..5].join(" ")} faces {c[span.start..span.end].join(" ")}")

  show("Cut out the last three columns:", all.cut(Span(4, 7)))
  show("That leaves:", all)
}

import ./alignment { Alignment, Side, Span, max_width }
import ./tests/helpers { aligned, picture }

fn packed(before: Str, group: [Str], columns: Span, side: Side) -> Text {
  var rows = aligned(before)
  rows.pack_group(group, columns, side)
  picture(rows)
}

test "a pack moves items to one side of the span, and no further" {
  before = "a=A-C--G-T b=ACGTACGT"
  expect packed(before, ["a"], Span(1, 7), :left) == "a=ACG----T b=ACGTACGT"
  expect packed(before, ["a"], Span(1, 7), :right) == "a=A----CGT b=ACGTACGT"
  expect packed(before, ["a"], Span(2, 7), :left) == "a=A-CG---T b=ACGTACGT"
  expect packed(before, ["a"], Span(1, 6), :right) == "a=A---CG-T b=ACGTACGT"
}

test "a pack moves each of a group's rows once, however they're listed" {
  before = "a=-A-C-G b=-T-C-G c=A--C-G"
  group = each<[Str]>(["a", "b"], ["b", "a", "b"])
  expect packed(before, group, Span(0, 5), :left) == "a=AC---G b=TC---G c=A--C-G"
  expect packed(before, group, Span(0, 5), :right) == "a=---ACG b=---TCG c=A--C-G"
}

test "a pack leaves its blank columns to be dropped, and a second one changes nothing" {
  var rows = aligned("a=A--C-G-T b=A--C---T")
  for _ in 0..2 {
    rows.pack_group(["a", "b"], Span(1, 7), :left)
    expect picture(rows) == "a=ACG----T b=AC-----T" and rows.width == 8
  }

  expect rows.drop_blank_columns(Span(0, 8)) == [Span(3, 7)]
  expect picture(rows) == "a=ACGT b=AC-T"
}

test "a pack keeps the gaps that hold a group lined up" {
  expect packed("a=-A-C b=---C", ["a", "b"], Span(0, 4), :left) == "a=AC-- b=-C--"
  expect packed("a=A--C-G-T b=A--C---T", ["a", "b"], Span(1, 7), :right) == "a=A----CGT b=A----C-T"

  // Items that were in different columns don't come to share one.
  expect packed("a=-A-- b=---C", ["a", "b"], Span(0, 4), :left) == "a=A--- b=-C--"
}

test "a span can end in the middle of a stretch of items" {
  expect packed("a=AC--GT", ["a"], Span(1, 5), :left) == "a=ACG--T"
  expect packed("a=AC--GT", ["a"], Span(1, 5), :right) == "a=A--CGT"
}

test "a pack with no gaps, no items, no columns or no rows changes nothing" {
  before = "a=AC--GT b=AC--GA"
  side = each(Side.all)
  expect packed(before, ["a", "b"], each(Span(0, 2), Span(2, 4), Span(3, 3)), side) == before
  expect packed(before, [], Span(0, 6), side) == before
}

test "a pack is refused if a name or the span is bad" {
  var rows = aligned("a=-A-C")
  side = each(Side.all)
  expect rows.pack_group(["a", "z"], Span(0, 4), side) fails :no_such_row("z")
  columns = each(Span(0, 5), Span(3, 2), Span(-1, 3), Span(Int.min_value(), Int.max_value()))
  expect rows.pack_group(each<[Str]>(["a"], []), columns, side) fails :bad_span(columns)
  expect picture(rows) == "a=-A-C"
}

test "a group can be packed across 2^56 columns" {
  var rows = Alignment<u8>.new()
  for name in ["a", "b"] {
    rows.add_row(name, "AC".bytes, [
      Span(0, 1),
      Span(2, max_width - 2),
      Span(max_width - 1, max_width),
    ])
  }

  (side, start) = each((Side.left, 0), (Side.right, max_width - 2))
  rows.pack_group(["a", "b"], rows.all_columns(), side)
  expect picture(rows.slice(Span(start, start + 2))) == "a=AC b=AC" and rows.width == max_width
}

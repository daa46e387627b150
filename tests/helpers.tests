import alignment { Alignment, Span, max_width }

// Builds an alignment from a picture such as "a=GA-T b=G-CT".
pub fn aligned(picture: Str) -> Alignment<u8> {
  var result = Alignment<u8>.new()
  for line in picture.words() {
    (name, cells) = line.cut('=')
    result.add_padded(name, cells else panic("a row needs an ="), '-')
  }

  result
}

// Row a has items in the first and last of 2^56 columns, and row b has them in the first two.
pub fn widest() -> Alignment<u8> {
  var result = Alignment<u8>.new()
  result.add_row("a", "AC".bytes, [Span(1, max_width - 1)])
  result.add_row("b", "AC".bytes)
  result
}

pub fn picture(rows: Alignment<u8>) -> Text {
  rows.names()
    .map(name => "{name}={rows.padded(name, rows.all_columns(), '-').utf8_lossy()}")
    .join(" ")
}

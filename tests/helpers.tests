import alignment { Alignment }

// Builds an alignment from a picture such as "a=GA-T b=G-CT".
pub fn aligned(picture: Str) -> Alignment<u8> {
  var result = Alignment<u8>.new()
  for line in picture.words() {
    (name, cells) = line.cut('=')
    result.add_padded(name, cells else panic("a row needs an ="), '-')
  }

  result
}

pub fn picture(rows: Alignment<u8>) -> Text {
  rows.names()
    .map(name => "{name}={rows.padded(name, rows.all_columns(), '-').utf8_lossy()}")
    .join(" ")
}

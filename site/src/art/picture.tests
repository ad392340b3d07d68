const style_sheet: [u8] = embed "../../style.css"

test "the style sheet's colors are all among the eight" {
  palette = Color.all.map(color => "{color.r.hex(2)}{color.g.hex(2)}{color.b.hex(2)}")
  after_hashes = style_sheet.split('#').list()[1..]
  expect not after_hashes.is_empty()
  for rest in after_hashes { expect palette.has(rest[..6].utf8_lossy()) }
}

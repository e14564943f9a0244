const style: [u8] = embed "../../style.css"

test "style.css has a different color for each class that a traveler can get, and no others" {
  sheet = style.utf8() else panic("a style sheet is text")
  rules = sheet.lines().filter(it => it.starts_with(".person-")).map(it => it.cut(' '))
  expect rules.map(it => Text(it.0)) == List.filled_by(color_count, i => ".person-{i}")
  expect Set.of(rules.map(it => Text(it.1 else ""))).size == color_count
}

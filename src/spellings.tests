// Returns the text's codes, and which of its ranks are odd.
fn encoded(names: [Text], lines: Str) -> (List<u8>, List<Odd>) {
  var text = copy lines.bytes, sizes = List.filled(room, u8(0)), odd = List<Odd>()
  text.grow_to(reach, 0)
  var codes = List.filled(lines.size, u8(0))
  count = Spellings.new(names).encode(text, lines.size, edit sizes, edit codes, edit odd)
  codes.truncate(count)
  (codes, odd)
}

fn check_listed(names: [Text], between: Str, last: Str) {
  (codes, odd) = encoded(names, names.join(between) + last + names.reversed().join(between) + last)
  expect codes == [1, 2, 3, 4 + ends_line, 4, 3, 2, 1 + ends_line] and odd.is_empty()
}

test "short and long names are in the table, in each style" {
  check_listed(
    ["A", "B", "Ann Lee", "Александра Александрова"],
    each(" > ", ">"),
    each("\n", "\r\n"),
  )
}

// No hash of 16 bytes tells all of these apart in every style.
test "names that are nearly the same are in the table, in the commonest style" {
  check_listed(
    ["María Fernández", "María Hernández", "Marta Fernández", "Marta Hernández"],
    " > ",
    "\n",
  )
}

test "any other rank is odd" {
  (codes, odd) = encoded(["Ann", "Bo"], "Ann  > Bo\n\nAnn > Cy\n")
  expect codes == [0, 2 + ends_line, ends_line, 1, ends_line]
  expect odd == [Odd { rank: 0, place: 0 }, Odd { rank: 2, place: 10 }, Odd { rank: 4, place: 16 }]
}

test "a long list has each line once, in order" {
  count = each(0, lines_per_piece, lines_per_batch + lines_per_piece + 1)
  listed = List.filled_by(count, at => Size(at))
  var written = List<u8>(), expected = ""
  write_lines(listed, bytes => written.extend(bytes), (edit text, at) => text.add("{at}\n"))
  for at in listed { expected.add("{at}\n") }
  expect written == expected.bytes
}

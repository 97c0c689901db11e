fn range(from_line: LineNumber, from: Size, to_line: LineNumber, to: Size) -> Range {
  Range {
    from: Position { line: from_line, offset: from },
    to: Position { line: to_line, offset: to },
  }
}

test "ranges overlap if they share text, or leave the place of an insertion unclear" {
  word = range(1, 2, 1, 5)
  for (other, overlaps) in [
    (range(1, 4, 2, 0), true),
    (range(1, 0, 3, 0), true),
    (range(1, 3, 1, 3), true),
    (range(1, 5, 1, 8), false),
    (range(1, 2, 1, 2), false),
    (range(1, 5, 1, 5), false),
    (range(2, 2, 2, 5), false),
  ] {
    expect word.overlaps(other) == overlaps and other.overlaps(word) == overlaps
  }

  expect range(1, 3, 1, 3).overlaps(range(1, 3, 1, 3))
}

test "cutting a whole line doesn't touch the next" {
  expect range(3, 0, 4, 0).last_line() == 3
  expect range(3, 0, 4, 1).last_line() == 4
  expect range(4, 0, 4, 0).last_line() == 4
}

const lines: List<Text> = ["café", "", "au lait"]

test "a range has to lie in the proof, whose offsets count characters" {
  expect range(1, 4, 1, 4).fits(lines) and not range(1, 4, 1, 5).fits(lines)
  expect not range(2, 1, 3, 0).fits(lines)
  expect range(3, 0, 4, 0).fits(lines)
  expect not range(3, 0, 4, 1).fits(lines) and not range(4, 0, 4, 0).fits(lines)
}

test "an excerpt is the start of the marked text" {
  expect range(1, 3, 3, 2).excerpt(lines, 100) == "é\n\nau"
  expect range(1, 0, 4, 0).excerpt(lines, 100) == "café\n\nau lait\n"
  expect range(1, 0, 4, 0).excerpt(lines, 4) == "café"
  expect range(2, 0, 2, 0).excerpt(lines, 4) == ""
}

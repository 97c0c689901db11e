fn range(from_line: LineNumber, from: Size, to_line: LineNumber, to: Size) -> Range {
  Range {
    from: Position { line: from_line, offset: from },
    to: Position { line: to_line, offset: to },
  }
}

test "ranges overlap if they share text, or leave the place of an insertion unclear" {
  word = range(1, 2, 1, 5)
  for (other, overlaps) in [
    (range(1, 4, 2, 0), true),
    (range(1, 0, 3, 0), true),
    (range(1, 3, 1, 3), true),
    (range(1, 5, 1, 8), false),
    (range(1, 2, 1, 2), false),
    (range(1, 5, 1, 5), false),
    (range(2, 2, 2, 5), false),
  ] {
    expect word.overlaps(other) == overlaps and other.overlaps(word) == overlaps
  }

  expect range(1, 3, 1, 3).overlaps(range(1, 3, 1, 3))
}

test "cutting a whole line doesn't touch the next" {
  expect range(3, 0, 4, 0).last_line() == 3
  expect range(3, 0, 4, 1).last_line() == 4
  expect range(4, 0, 4, 0).last_line() == 4
}

const lines: List<Text> = ["café", "", "au lait"]

test "a range has to lie in the proof, whose offsets count characters" {
  expect range(1, 4, 1, 4).fits(lines) and not range(1, 4, 1, 5).fits(lines)
  expect not range(2, 1, 3, 0).fits(lines)
  expect range(3, 0, 4, 0).fits(lines)
  expect not range(3, 0, 4, 1).fits(lines) and not range(4, 0, 4, 0).fits(lines)
}

test "an excerpt is the start of the marked text" {
  expect range(1, 3, 3, 2).excerpt(lines, 100) == "é\n\nau"
  expect range(1, 0, 4, 0).excerpt(lines, 100) == "café\n\nau lait\n"
  expect range(1, 0, 4, 0).excerpt(lines, 4) == "café"
  expect range(2, 0, 2, 0).excerpt(lines, 4) == ""
}

fn disturbs(now: List<Text>, marked: Range) -> Bool {
  marked.touches_any(changed_lines(lines, now))
}

test "a new text disturbs a range only by changing or dropping a line that it touches" {
  expect disturbs(["cafe", "", "au lait"], range(1, 3, 1, 4))
  expect disturbs(["çafés"], range(1, 1, 1, 4))

  // A line's break belongs to it, and not to the next.
  expect disturbs(["cafés", "", "au lait"], range(1, 0, 2, 0))
  expect disturbs(["café", "noir", "au lait"], range(1, 3, 3, 2))
  expect not disturbs(["café"], range(1, 0, 2, 0))
  expect not disturbs(["café", "", "au lait", "chaud"], range(1, 0, 4, 0))

  // An insertion holds the line that it's in, even an empty one.
  expect disturbs(["thés"], range(1, 4, 1, 4))
  expect disturbs(["thé"], range(1, 4, 1, 4))
  expect disturbs(["café"], range(2, 0, 2, 0))
  expect not disturbs(["thé", ""], range(2, 0, 2, 0))
}

// Each range that fits the text.
fn ranges_in(text: [Text]) -> List<Range> {
  var places = List<Position>(), found = List<Range>()
  for line in 1..=text.size + 1 {
    for offset in 0..=2 { places.push(Position { line, offset }) }
  }

  for i, from in places {
    for to in places[i..] { found.push(Range { from, to }) }
  }

  found.filter(it => it.fits(text))
}

const short_lines: List<Text> = ["", "a", "é", "aa", "aé", "éa"]

type ShortLine = Int where 0 <= it < 6
type ShortText = List<ShortLine> where 1 <= it.size <= 3

test "finding a disturbed range agrees with comparing its lines" (
  old_lines: ShortText,
  new_lines: ShortText,
) {
  (was, now) = (old_lines.map(i => short_lines[i]), new_lines.map(i => short_lines[i]))
  fitting = ranges_in(was)
  kept = fitting.filter(it => {
    (start, end) = (it.from.line - 1, it.last_line())
    end <= now.size and now[start..end] == was[start..end]
  })

  expect kept.all(it => it.fits(now) and it.excerpt(now, 99) == it.excerpt(was, 99))
  expect fitting.filter(it => not it.touches_any(changed_lines(was, now))) == kept
}

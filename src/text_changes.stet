// Comparing a proof's text with the one that would replace it. The new text *disturbs* a range, and
// so a mark, if it changes or drops a line that the range touches.
part of ranges

// The numbers of the lines that `now` changes, drops or adds, in order.
pub fn changed_lines(was: [Text], now: [Text]) -> List<Int> {
  claim result.is_sorted()
  claim every line: Int { result.has(line) == (now.get(line - 1) != was.get(line - 1)) }

  var changed = List<Int>()
  for i in 0..max(was.size, now.size) {
    invariant changed.is_sorted() and every line in changed { line <= i }

    if now.get(i) != was.get(i) { changed.push(i + 1) }
  }

  changed
}

// Whether a line that it touches doesn't keep both its number and its whole text.
pub spec fn Range.is_disturbed(self, was: [Text], now: [Text]) -> Bool {
  any line: Int { @touches(line) and now.get(line - 1) != was.get(line - 1) }
}

// The character that follows `at`, counting each line's break.
spec fn character_at(lines: [Text], at: Position) -> Char? {
  chars = (try lines.get(at.line - 1)).chars.remaining()
  if at.offset == chars.size { '\n' } else { chars.get(at.offset) }
}

spec fn differ_at(was: [Text], now: [Text], at: Position) -> Bool {
  character_at(was, at) != character_at(now, at)
}

// The harm, without the rule: an undisturbed range still fits, and has the same characters. So do
// the rest of the lines that it starts and ends in, so it can't be in the middle of other words.
pub proof fn undisturbed_stays_in_its_words(range: Range, was: [Text], now: [Text], at: Position) {
  require range.fits(was), not range.is_disturbed(was, now)

  claim range.fits(now)
  claim if range.covers(at) or at.line == range.from.line or at.line == range.last_line() {
    not differ_at(was, now, at)
  }

  prove range.touches(range.from.line) and range.touches(range.last_line())
}

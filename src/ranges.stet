// How a stretch of a proof's text is addressed, and when two stretches overlap.
part text_changes

import json { Json }

pub type LineNumber = Size where it >= 1

// A place between two characters. `offset` is how many characters of the line come before it.
pub data Position { line: LineNumber, offset: Size }

pub fn Position.is_before(self, other: Position) -> Bool {
  // The claims about ranges all rest on this order.
  claim result == ((@line, @offset) < (other.line, other.offset))

  @line < other.line or (@line == other.line and @offset < other.offset)
}

// The text between two positions. Each line ends with a line break, which belongs to that line. An
// empty range is a place to insert text.
pub data Range { from: Position, to: Position } where not to.is_before(from)
pub Range is Json

// Whether the range has the character that follows `at`.
spec fn Range.covers(self, at: Position) -> Bool { not at.is_before(@from) and at.is_before(@to) }

spec fn Range.is_insertion(self) -> Bool { @from == @to }

// Whether it inserts between two of the other's characters, or just where the other inserts.
spec fn Range.inserts_in(self, other: Range) -> Bool {
  is_inside = other.covers(@from) and other.from != @from
  @is_insertion() and (is_inside or (other.is_insertion() and other.from == @from))
}

// Whether the two can't both be applied. Ranges that only meet at their ends can.
pub fn Range.overlaps(self, other: Range) -> Bool {
  // No character can be given two replacements.
  claim every at: Position {
    if @covers(at) and other.covers(at) { result }
  }

  // Nor can text be inserted in a place that's being replaced, or where other text is inserted.
  claim if @inserts_in(other) or other.inserts_in(self) { result }

  // Nothing else is an overlap. If they share a character, the later one starts with one.
  claim if result and not @inserts_in(other) and not other.inserts_in(self) {
    (@covers(other.from) and other.covers(other.from)) or (@covers(@from) and other.covers(@from))
  }

  // Two insertions in one place are equal ranges, and nothing says which of them would go first.
  self == other or (@from.is_before(other.to) and other.from.is_before(@to))
}

// The harm, without the rule: if two ranges don't overlap, then one of them comes wholly first, and
// only one does. So a typesetter never has to choose the order of two corrections.
pub proof fn ranges_apart_have_one_order(a: Range, b: Range) {
  claim if not a.overlaps(b) { b.from.is_before(a.to) != a.from.is_before(b.to) }
}

// The order of the text, in which an insertion goes before a range that starts where it is.
pub spec fn Range.sorts_before(self, other: Range) -> Bool {
  @from.is_before(other.from) or (@from == other.from and @to.is_before(other.to))
}

// Whether the range has one of the line's characters or its break, or inserts text in the line.
pub spec fn Range.touches(self, line: Int) -> Bool {
  line == @from.line or @from.line < line < @to.line or (line == @to.line and @to.offset > 0)
}

// A range that ends at the start of a line leaves that line alone.
pub fn Range.last_line(self) -> Int {
  claim every line: Int { @touches(line) == (@from.line <= line <= result) }

  if @to.offset == 0 and @to.line > @from.line { @to.line - 1 } else { @to.line }
}

// This doesn't go through the range's lines, since thousands of ranges may each cover the whole
// proof.
pub fn Range.touches_any(self, lines: [Int]) -> Bool {
  proved require lines.is_sorted()

  claim result == any line in lines { @touches(line) }

  lines.get(lines.partition_point(line => line < @from.line)) is some(next) and next <= @last_line()
}

// Whether a character of the proof follows `at`, counting each line's break.
spec fn has_character(lines: [Text], at: Position) -> Bool {
  at.line <= lines.size and at.offset <= lines[at.line - 1].char_count()
}

pub fn Range.fits(self, lines: [Text]) -> Bool {
  // It starts at one of the proof's characters, and ends at one or just after the last.
  claim result
    == (has_character(lines, @from)
      and (has_character(lines, @to) or (@to.line, @to.offset) == (lines.size + 1, 0)))

  // So an author can't be charged for a line that the proof doesn't have.
  claim every line: Int {
    if result and @touches(line) { 1 <= line <= lines.size }
  }

  ends_with_proof = @to.line == lines.size + 1 and @to.offset == 0
  is_in(lines, @from) and (is_in(lines, @to) or ends_with_proof)
}

fn is_in(lines: [Text], at: Position) -> Bool {
  lines.get(at.line - 1) is some(text) and at.offset <= text.char_count()
}

// The text in the range, up to `limit` characters of it.
pub fn Range.excerpt(self, lines: [Text], limit: Size) -> Text {
  require @fits(lines)

  var excerpt = "", room = limit
  for line in @from.line..=@last_line() {
    chars = lines[line - 1].char_list() + ['\n']
    start = if line == @from.line { @from.offset } else { 0 }
    end = if line == @to.line { @to.offset } else { chars.size }
    for char in chars[start..end] {
      if room == 0 { return excerpt }
      excerpt.push_char(char)
      room -= 1
    }
  }

  excerpt
}

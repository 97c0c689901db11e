// Some of one proof's lines.
import ./ranges { Range }

// There's a flag for each line's number, up to the last that's in the set.
pub data LineSet { flags: List<Bool> = [] }

pub fn LineSet.has(self, line: Int) -> Bool { 0 <= line < @flags.size and @flags[line] }

pub fn LineSet.count(self) -> Size {
  claim result == @flags.count_of(true)

  @flags.count(flag => flag)
}

pub fn LineSet.without(self, other: LineSet) -> LineSet {
  claim every line: Int { result.has(line) == (@has(line) and not other.has(line)) }

  LineSet { flags: List.filled_by(@flags.size, line => @has(line) and not other.has(line)) }
}

// The lines that are in just one of the two sets, in order.
pub fn LineSet.differences(self, other: LineSet) -> List<Int> {
  claim every line: Int { result.has(line) == (@has(line) != other.has(line)) }

  var lines = List<Int>()
  for line in 0..max(@flags.size, other.flags.size) {
    if @has(line) != other.has(line) { lines.push(line) }
  }

  lines
}

// This doesn't go through each range's lines, since thousands of pending marks may each cover the
// whole proof.
pub fn touched_by(ranges: [Range]) -> LineSet {
  claim every line: Int {
    result.has(line) == any range in ranges { range.touches(line) }
  }

  ends = furthest_ends(ranges)
  var flags = List<Bool>(), end = 0
  for line, furthest in ends {
    invariant every earlier in 0..line { ends[earlier] <= end }
    invariant end == 0 or any earlier in 0..line { ends[earlier] == end }

    // `end` is the furthest that any range so far reaches, so it alone settles each line.
    invariant every done in 0..line {
      flags[done] == any range in ranges { range.from.line <= done <= range.last_line() }
    }

    end = max(end, furthest)
    flags.push(line < end)
  }

  LineSet { flags }
}

// For each line, the line just after the longest range that starts on it, or 0 if none does.
fn furthest_ends(ranges: [Range]) -> List<Int> {
  claim every range in ranges {
    range.last_line() < result.size and range.last_line() < result[range.from.line]
  }

  claim every line, end in result {
    end == 0 or any range in ranges { range.from.line == line and range.last_line() + 1 == end }
  }

  var ends = List<Int>()
  for next in ranges {
    after = next.last_line() + 1
    ends.grow_to(after, 0)
    ends[next.from.line] = max(ends[next.from.line], after)
  }

  ends
}

// Which of a proof's lines count as altered. The bill, its estimate and invoices all use this.
import server/private_rows
import ./line_sets { LineSet }
import ./markup { Mark, Markup }
import ./state { State }

// Whether the mark is an alteration that an editor has approved, by a ruling or by the release.
spec fn is_approved_alteration(mark: Mark, is_released: Bool) -> Bool {
  mark.kind is :alteration
    and if mark.ruling is some(ruling) { ruling.verdict is :approved } else { is_released }
}

// The lines of one proof that count against the allowance.
pub fn altered_lines(markup: Markup) -> LineSet {
  claim every line: Int {
    result.has(line) == any mark in markup.marks {
      is_approved_alteration(mark, markup.is_released) and mark.range().touches(line)
    }
  }

  // An author is never charged for a line unless they asked for a change to it, which the
  // typesetter is then to make.
  claim every line: Int {
    not result.has(line) or any mark in markup.marks {
      mark.proposal.is_by_author and mark.stands() and mark.range().touches(line)
    }
  }

  billed_lines(markup.marks, markup.is_released)
}

// The lines that would count if every pending alteration did too, as it does after a release.
pub fn estimated_lines(markup: Markup) -> LineSet {
  claim every line: Int {
    result.has(line) == any mark in markup.marks {
      mark.kind is :alteration and mark.ruling?.verdict != :rejected and mark.range().touches(line)
    }
  }

  billed_lines(markup.marks, is_released: true)
}

fn billed_lines(marks: [Mark], is_released: Bool) -> LineSet {
  line_sets.touched_by(marks.filter_map(mark => {
    if is_billed(mark, is_released) { mark.range() } else { none }
  }))
}

pub fn is_billed(mark: Mark, is_released: Bool) -> Bool {
  mark.kind is :alteration and mark.status(is_released) is :approved
}

// A release bills an author for just the lines that the estimate warned them of.
pub proof fn release_bills_the_estimate(markup: Markup, line: Int) {
  claim altered_lines(Markup { ..markup, is_released: true }).has(line)
    == estimated_lines(markup).has(line)
}

// Whether a stored alteration that's been approved touches the line.
pub spec fn is_altered(state: State, book: Str, round: Int, line: Int) -> Bool {
  any id: Text {
    state.approved_at(private_rows.read_as(book), round, id) is some(mark)
      and mark.kind is :alteration
      and mark.range().touches(line)
  }
}

// It counts a set, so a line counts once however many alterations touch it.
pub spec fn is_true_count(state: State, book: Str, round: Int, count: Int) -> Bool {
  any lines: LineSet {
    lines.flags.count_of(true) == count
      and every line: Int { lines.has(line) == is_altered(state, book, round, line) }
  }
}

pub proof fn counts_truly(state: State, book: Str, round: Int, lines: LineSet) {
  claim if every line: Int { lines.has(line) == is_altered(state, book, round, line) } {
    is_true_count(state, book, round, lines.flags.count_of(true))
  }
}

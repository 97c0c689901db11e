// What a contract allows, and what it charges.
import json { Json }
import ./line_sets { LineSet }
import ./markup { Mark, Markup }

// An amount in the publisher's currency.
pub type Money = Decimal(2)
pub type Price = Money where 0 <= it <= 1_000_000

// `free_lines` is the allowance for the whole book.
pub data Contract { free_lines: Size, price_per_line: Price }
pub Contract is Json

// Whether the mark is an alteration that an editor has approved, by a ruling or by the release.
spec fn is_approved_alteration(mark: Mark, is_released: Bool) -> Bool {
  mark.kind is :alteration
    and if mark.ruling is some(ruling) { ruling.verdict is :approved } else { is_released }
}

// The lines of one proof that count against the allowance.
pub fn altered_lines(markup: Markup) -> LineSet {
  claim every line: Int {
    result.has(line) == any mark in markup.marks {
      is_approved_alteration(mark, markup.is_released) and mark.range().touches(line)
    }
  }

  // An author is never charged for a line unless they asked for a change to it, which the
  // typesetter is then to make.
  claim every line: Int {
    not result.has(line) or any mark in markup.marks {
      mark.proposal.is_by_author and mark.stands() and mark.range().touches(line)
    }
  }

  line_sets.touched_by(markup.marks.filter_map(mark => {
    if is_billed(mark, markup.is_released) { mark.range() } else { none }
  }))
}

pub fn is_billed(mark: Mark, is_released: Bool) -> Bool {
  mark.kind is :alteration and mark.status(is_released) is :approved
}

// The lines that would count if every pending alteration did too.
pub fn estimated_lines(markup: Markup) -> LineSet {
  claim every line: Int {
    result.has(line) == any mark in markup.marks {
      mark.kind is :alteration and mark.ruling?.verdict != :rejected and mark.range().touches(line)
    }
  }

  line_sets.touched_by(markup.marks.filter_map(mark => {
    if mark.kind is :alteration and mark.stands() { mark.range() } else { none }
  }))
}

// A release bills an author for just the lines that the estimate warned them of.
pub proof fn release_bills_the_estimate(markup: Markup, line: Int) {
  claim altered_lines(Markup { ..markup, is_released: true }).has(line)
    == estimated_lines(markup).has(line)
}

pub data Charge { altered_lines: Int, free_lines_left: Int, charged_lines: Int, amount: Money }

// `altered` has each round's count of altered lines.
pub fn Contract.charge(self, altered: [Size]) -> Charge {
  claim result.altered_lines == altered.sum()
  claim result.charged_lines == max(altered.sum() - @free_lines, 0)
  claim result.free_lines_left == max(@free_lines - altered.sum(), 0)
  claim result.amount.units == result.charged_lines * @price_per_line.units

  // An author who keeps within the allowance pays nothing, and nobody is paid to alter their book.
  claim if altered.sum() <= @free_lines { result.amount == 0 }
  claim result.amount >= 0

  total = altered.sum(count => Int(count))
  free = min(total, @free_lines)
  Charge {
    altered_lines: total,
    free_lines_left: @free_lines - free,
    charged_lines: total - free,
    amount: @price_per_line * (total - free),
  }
}

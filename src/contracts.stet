// What a contract allows, and what it charges.
import json { Json }

// An amount in the publisher's currency.
pub type Money = Decimal(2)
pub type Price = Money where 0 <= it <= 1_000_000

// `free_lines` is the allowance for the whole book.
pub data Contract { free_lines: Size, price_per_line: Price }
pub Contract is Json

pub data Charge { altered_lines: Int, free_lines_left: Int, charged_lines: Int, amount: Money }

// `altered` has each round's count of altered lines.
pub fn Contract.charge(self, altered: [Size]) -> Charge {
  claim result.altered_lines == altered.sum()
  claim result.charged_lines == max(altered.sum() - @free_lines, 0)
  claim result.free_lines_left == max(@free_lines - altered.sum(), 0)
  claim result.amount.units == result.charged_lines * @price_per_line.units

  // An author who keeps within the allowance pays nothing, and nobody is paid to alter their book.
  claim if altered.sum() <= @free_lines { result.amount == 0 }
  claim result.amount >= 0

  total = altered.sum(count => Int(count))
  free = min(total, @free_lines)
  Charge {
    altered_lines: total,
    free_lines_left: @free_lines - free,
    charged_lines: total - free,
    amount: @price_per_line * (total - free),
  }
}

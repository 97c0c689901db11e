// What's kept of a book's invoices.
import ./billing { Money }
import ./line_sets { LineSet }

// `total` is what the book's released rounds cost, and `amount` is this invoice's part of that.
pub data Invoice {
  issued_at: Moment,
  rounds: List<InvoicedRound>,
  altered_lines: Int,
  charged_lines: Int,
  total: Money,
  amount: Money,
}

// A released round's count of altered lines, and how they differ from the invoice before.
pub data InvoicedRound { round: Int, altered: Size, added: Size, removed: Size }

pub fn InvoicedRound.changed(self) -> Size { @added + @removed }

// A round as an invoice found it. It's large, so it's only kept if the round's lines had changed.
pub data Snapshot { altered: LineSet }

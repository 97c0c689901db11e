// What's kept of a book's invoices.
import ./alterations
import ./contracts { Money }
import ./line_sets { LineSet }
import ./markup { Mark, Markup }

// `total` is what the book's released rounds cost, and `amount` is this invoice's part of that.
pub data Invoice {
  issued_at: Moment,
  is_final: Bool,
  rounds: List<InvoicedRound>,
  altered_lines: Int,
  charged_lines: Int,
  total: Money,
  amount: Money,
}

// A released round's count of altered lines, and how they differ from the invoice before.
pub data InvoicedRound { round: Int, altered: Size, added: Size, removed: Size }

pub fn InvoicedRound.changed(self) -> Size { @added + @removed }

// A round as an invoice found it. It's large, so it's only kept if the round's lines had changed.
//
// A released proof never gains or loses a mark, so `was_billed` just has a flag for each, in the
// order of their ids. The ids themselves could be more than one change may write.
pub data Snapshot { altered: LineSet, was_billed: List<Bool> }

pub fn Snapshot.of(markup: Markup) -> Snapshot {
  require markup.is_released

  Snapshot {
    altered: alterations.altered_lines(markup),
    was_billed: markup.marks.map(mark => alterations.is_billed(mark, markup.is_released)),
  }
}

// The round's marks that were approved alterations then, in the order of the text.
pub fn Snapshot.billed_marks(self, markup: Markup) -> List<Mark> {
  require markup.marks.size == @was_billed.size

  var marks = List<Mark>()
  for i, mark in markup.marks {
    if @was_billed[i] { marks.push(mark) }
  }

  Markup { marks, is_released: true }.in_reading_order()
}

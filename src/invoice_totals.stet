// The rules judge one invoice at a time. This proves what they add up to: whenever one is issued,
// the book's invoices together come to what its released rounds cost.
import server/private_rows
import ./state { State }
import ./stored_invoices { Invoice, InvoicedRound }

pub spec fn invoice_at(state: State, book: Str, number: Int) -> Invoice? {
  state.invoices.row((book, number))?.read(private_rows.read_as(book))
}

// Whether it has each of the book's released rounds once.
pub spec fn are_released_rounds(rounds: [InvoicedRound], state: State, book: Str) -> Bool {
  has_each = every round: Int {
    rounds.any(it => it.round == round) == state.is_released(private_rows.read_as(book), round)
  }

  has_each and rounds.all_distinct(it => it.round)
}

// Whether its total is the contract's price for each of those rounds' lines beyond the one
// allowance. invoice_counts.stet proves each round's count of them.
pub spec fn has_true_total(invoice: Invoice, state: State, book: Str) -> Bool {
  opaque

  contract = state.books.row(book)?.read(private_rows.read_as(book))?.contract else return false
  are_released_rounds(invoice.rounds, state, book)
    and invoice.altered_lines == invoice.rounds.sum(it => it.altered)
    and invoice.charged_lines == max(invoice.altered_lines - contract.free_lines, 0)
    and invoice.total.units == invoice.charged_lines * contract.price_per_line.units
}

// `State.rules` has every change meet this.
pub spec fn issues_true_totals(before: State, after: State) -> Bool {
  every book: Text {
    every number: Int {
      if before.invoices.row((book, number)) is none
          and invoice_at(after, book, number) is some(invoice) {
        has_true_total(invoice, before, book)
      }
    }
  }
}

spec fn follows_on(invoice: Invoice, state: State, book: Str, number: Int) -> Bool {
  if number <= 1 { return number == 1 and invoice.amount == invoice.total }
  invoice_at(state, book, number - 1) is some(last)
    and invoice.amount.units == invoice.total.units - last.total.units
}

// `State.rules` has every change keep this true.
pub spec fn are_chained(state: State) -> Bool {
  every book: Text {
    every number: Int {
      if invoice_at(state, book, number) is some(invoice) {
        follows_on(invoice, state, book, number)
      }
    }
  }
}

pub proof fn new_state_is_chained() { claim are_chained(State {}) }

// The sum of the amounts of the invoices from 1 to `last`, in cents.
spec fn sum_of_amounts(state: State, book: Str, last: Int) -> Int {
  if last < 1 { return 0 }
  sum_of_amounts(state, book, last - 1) + (invoice_at(state, book, last)?.amount.units else 0)
}

pub proof fn amounts_add_up(state: State, book: Str, last: Int) {
  require are_chained(state)

  claim if invoice_at(state, book, last) is some(invoice) {
    sum_of_amounts(state, book, last) == invoice.total.units
  }

  if last > 1 { amounts_add_up(state, book, last - 1) }
}

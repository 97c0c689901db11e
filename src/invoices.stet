// The publisher invoices what has changed in a book's released rounds, and at last closes it.
import error
import json { Json }
import server/http { Created, Reply, Request, Response, SignedIn }
import server/private_rows { Private }
import server/verbs { Verbs }
import ./access { Viewer }
import ./contracts { Money }
import ./invoice_counts { read_ahead, count_book }
import ./invoice_totals
import ./paging { NumberedPage, WantedByNumber }
import ./state { database, State }
import ./stored_invoices { Invoice, InvoicedRound }

pub fn add_routes(edit router: http.Router<Text>) {
  // Issuing reads every mark in the book.
  router.with(http.Options { cpu: 5s }, group => group.write("POST /books/:book/invoices", issue))
  router.read("GET /books/:book/invoices", list)
  router.read("GET /books/:book/invoices/:number", show)
}

pub data InvoiceView {
  number: Int,
  issued_at: Moment,
  final: Bool,
  added_lines: Int,
  removed_lines: Int,
  altered_lines: Int,
  charged_lines: Int,
  total: Money,
  amount: Money,
}

InvoiceView is Json

fn view(number: Int, invoice: Invoice) -> InvoiceView {
  InvoiceView {
    number,
    issued_at: invoice.issued_at,
    final: invoice.is_final,
    added_lines: invoice.rounds.sum(it => it.added),
    removed_lines: invoice.rounds.sum(it => it.removed),
    altered_lines: invoice.altered_lines,
    charged_lines: invoice.charged_lines,
    total: invoice.total,
    amount: invoice.amount,
  }
}

data NewInvoice is Json { final: Bool = false }

fn issue(caller: SignedIn<Text>, request: Request, book: Str, new: NewInvoice) -> Response {
  ahead = database.read(request, state => {
    viewer = access.viewer_for(state, caller, book)
    viewer.permit(:invoice)
    read_ahead(state, viewer)
  })

  database.write(request, caller, (state, tx) => {
    viewer = access.writer_for(state, tx, book)
    viewer.permit(:invoice)
    access.check_not_closed(state, viewer)
    if new.final
        and state.rounds(book).any(round => not access.proof(state, viewer, round).is_released()) {
      fail error.conflict("a proof hasn't been released", code: "still_open")
    }

    number = state.invoices.count_under(book) + 1
    counted = count_book(state, viewer, number, ahead)
    if not new.final and counted.all(it => it.counts.changed() == 0) {
      fail error.conflict("no line has been added or removed", code: "nothing_to_invoice")
    }

    invoice = priced(state, viewer, counted.map(it => it.counts), tx.now, new.final)
    state.invoices.insert((book, number), Private(book, invoice))
    for it in counted {
      if it.counts.changed() > 0 {
        state.snapshots.insert((book, it.counts.round, number), Private(book, it.snapshot))
      }
    }

    if new.final { state.closings.insert(book, tx.now) }
    Created(view(number, invoice)).respond()
  })
}

fn priced(
  state: State,
  viewer: Viewer,
  rounds: List<InvoicedRound>,
  issued_at: Moment,
  is_final: Bool,
) -> Invoice {
  claim if succeeds and invoice_totals.are_released_rounds(rounds, state, viewer.book()) {
    invoice_totals.has_true_total(result, state, viewer.book())
  }

  charge = access.contract(state, viewer).charge(rounds.map(it => it.altered))
  Invoice {
    issued_at,
    is_final,
    rounds,
    altered_lines: charge.altered_lines,
    charged_lines: charge.charged_lines,
    total: charge.amount,
    amount: charge.amount - access.invoiced(state, viewer),
  }
}

fn list(
  caller: SignedIn<Text>,
  request: Request,
  book: Str,
  wanted: WantedByNumber,
) -> NumberedPage<InvoiceView> {
  database.read(request, state => page_of_invoices(state, caller, book, wanted))
}

pub fn page_of_invoices(
  state: State,
  caller: SignedIn<Text>,
  book: Str,
  wanted: WantedByNumber,
) -> NumberedPage<InvoiceView> {
  viewer = access.viewer_for(state, caller, book)
  paging.by_number(access.invoice_count(state, viewer), wanted, number => {
    view(number, access.invoice(state, viewer, number))
  })
}

fn show(caller: SignedIn<Text>, request: Request, book: Str, number: Int) -> InvoiceView {
  database.read(request, state => one_invoice(state, caller, book, number))
}

pub fn one_invoice(state: State, caller: SignedIn<Text>, book: Str, number: Int) -> InvoiceView {
  view(number, access.invoice(state, access.viewer_for(state, caller, book), number))
}

// The bill, which is what a book's author owes so far. Unlike an invoice, it's never stored.
import json { Json }
import server/http { Request, SignedIn }
import server/private_rows
import server/verbs { Verbs }
import ./access { Viewer }
import ./alterations { is_true_count }
import ./contracts { Charge, Contract, Money }
import ./invoice_totals
import ./state { database, State }

pub fn add_routes(edit router: http.Router<Text>) { router.read("GET /books/:book/bill", show) }

pub data RoundView { round: Int, altered_lines: Size }

pub data BillView {
  title: Text,
  contract: Contract,
  rounds: List<RoundView>,
  altered_lines: Int,
  free_lines_left: Int,
  charged_lines: Int,
  amount: Money,
  estimate: Charge,
  invoiced: Money,
}

BillView is Json

fn show(caller: SignedIn<Text>, request: Request, book: Str) -> BillView {
  database.read(request, state => bill(state, caller, book))
}

// The bill is worked out from the marks each time, so there's no total to keep in step with them.
pub fn bill(state: State, caller: SignedIn<Text>, book: Str) -> BillView {
  claim succeeds
    == (state.role_in(book, caller.id, caller.role) is some(:publisher | :author | :editor))

  // It has each of the book's rounds exactly once, with the lines that were altered in it.
  claim if succeeds {
    every round: Int {
      result.rounds.any(it => it.round == round) == (state.proofs.row((book, round)) is not none)
    }
  }

  claim if succeeds { result.rounds.all_distinct(it => it.round) }
  claim if succeeds {
    every it in result.rounds { is_true_count(state, book, it.round, it.altered_lines) }
  }

  // The author pays their own contract's price for each of those beyond its allowance.
  claim if succeeds {
    state.books.row(book)?.read(private_rows.read_as(book))?.contract == result.contract
  }

  claim if succeeds {
    altered = result.rounds.sum(it => it.altered_lines)
    result.altered_lines == altered
      and result.free_lines_left == max(result.contract.free_lines - altered, 0)
      and result.charged_lines == max(altered - result.contract.free_lines, 0)
      and result.amount.units == result.charged_lines * result.contract.price_per_line.units
  }

  // invoice_totals.stet proves that the last invoice's total is the sum of all of their amounts.
  claim if succeeds {
    last = state.invoices.count_under(book)
    if last == 0 {
      result.invoiced == 0
    } else {
      invoice_totals.invoice_at(state, book, last)?.total == result.invoiced
    }
  }

  viewer = access.viewer_for(state, caller, book)
  contract = access.contract(state, viewer)
  counts = state.rounds(book).map(round => count_round(state, viewer, round))
  rounds = counts.map(count => count.view)
  Charge { altered_lines, free_lines_left, charged_lines, amount } =
    contract.charge(rounds.map(round => round.altered_lines))
  title = access.cover(state, viewer).title
  estimate = contract.charge(counts.map(count => count.estimated_lines))
  BillView {
    title,
    contract,
    rounds,
    altered_lines,
    free_lines_left,
    charged_lines,
    amount,
    estimate,
    invoiced: access.invoiced(state, viewer),
  }
}

data RoundCount { view: RoundView, estimated_lines: Size }

fn count_round(state: State, viewer: Viewer, round: Int) -> RoundCount {
  claim if succeeds {
    result.view.round == round
      and is_true_count(state, viewer.book(), round, result.view.altered_lines)
  }

  markup = access.markup(state, viewer, round)
  lines = alterations.altered_lines(markup)
  proof alterations.counts_truly(state, viewer.book(), round, lines)

  // A released proof has no pending marks, so its lines needn't be found twice.
  estimated = if markup.is_released {
    lines.count()
  } else {
    alterations.estimated_lines(markup).count()
  }

  RoundCount { view: RoundView { round, altered_lines: lines.count() }, estimated_lines: estimated }
}

// What a book's author owes so far.
import json { Json }
import server/http { Request, SignedIn }
import server/verbs { Verbs }
import ./access
import ./billing { Contract, Money }
import ./state { database }

pub fn add_routes(edit router: http.Router<Text>) { router.read("GET /books/:book/bill", show) }

data RoundView { round: Int, altered_lines: Size }

data BillView {
  title: Text,
  contract: Contract,
  rounds: List<RoundView>,
  altered_lines: Int,
  free_lines_left: Int,
  charged_lines: Int,
  amount: Money,
}

BillView is Json

// The bill is worked out from the marks each time, so there's no total to keep in step with them.
fn show(caller: SignedIn<Text>, request: Request, book: Str) -> BillView {
  database.read(request, state => {
    viewer = access.viewer_for(state, caller, book)
    contract = access.contract(state, viewer)
    rounds = state.rounds(book).map(round => {
      RoundView {
        round,
        altered_lines: billing.altered_lines(access.markup(state, viewer, round)).size,
      }
    })

    billing.Charge { altered_lines, free_lines_left, charged_lines, amount } =
      contract.charge(rounds.map(round => round.altered_lines))
    title = access.cover(state, viewer).title
    BillView { title, contract, rounds, altered_lines, free_lines_left, charged_lines, amount }
  })
}

// What an invoice finds in each of a book's released rounds.
//
// A large book's marks take longer to read than a change may. So they're read beforehand, and the
// change reads again only the rounds that have since been released or had a mark reclassified.
import ./access { Viewer }
import ./ledger { InvoicedRound, Snapshot }
import ./state { State }

// A released round, as it was at one of its revisions.
pub data Reading { round: Int, revision: Int, snapshot: Snapshot }

pub data Survey { counts: InvoicedRound, snapshot: Snapshot }

fn released_rounds(state: State, viewer: Viewer) -> List<Int> {
  state.rounds(viewer.book()).filter(round => access.proof(state, viewer, round).is_released())
}

fn read_round(state: State, viewer: Viewer, round: Int) -> Reading {
  snapshot = Snapshot.of(access.markup(state, viewer, round))
  Reading { round, revision: state.revision(viewer.book(), round), snapshot }
}

pub fn read_ahead(state: State, viewer: Viewer) -> List<Reading> {
  released_rounds(state, viewer).map(round => read_round(state, viewer, round))
}

// `number` is the new invoice's, and `ahead` may have been read from an earlier state.
pub fn survey_book(state: State, viewer: Viewer, number: Int, ahead: [Reading]) -> List<Survey> {
  released_rounds(state, viewer).map(round => survey_round(state, viewer, round, number, ahead))
}

fn survey_round(state: State, viewer: Viewer, round: Int, number: Int, ahead: [Reading]) -> Survey {
  revision = state.revision(viewer.book(), round)
  reading = ahead.first_where(it => it.round == round and it.revision == revision)
    else read_round(state, viewer, round)
  now = reading.snapshot.altered
  was = access.lines_invoiced_before(state, viewer, round, number)
  counts = InvoicedRound {
    round,
    altered: now.count(),
    added: now.without(was).count(),
    removed: was.without(now).count(),
  }

  Survey { counts, snapshot: reading.snapshot }
}

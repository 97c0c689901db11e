// Counts the lines in each of a book's released rounds, for a new invoice.
//
// A large book's marks take longer to read than a change may. So they're read beforehand, and the
// change reads again only the rounds that have since been released or had a mark reclassified.
import server/private_rows
import ./access { Viewer }
import ./alterations
import ./invoice_totals
import ./state { State }
import ./stored_invoices { InvoicedRound, Snapshot }

// A released round, as it was at one of its revisions. Only reclassifying a mark makes a new one.
pub data Reading { round: Int, revision: Int, snapshot: Snapshot }

spec fn is_true(snapshot: Snapshot, state: State, book: Str, round: Int) -> Bool {
  every line: Int {
    snapshot.altered.has(line) == alterations.is_altered(state, book, round, line)
  }
}

// Whether each reading is still true, unless its round has a new revision. A rule on the marks sees
// to that, but no proof follows a request from its read to its change.
spec fn are_current(readings: [Reading], state: State, book: Str) -> Bool {
  every it in readings {
    it.revision != state.revision(book, it.round) or is_true(it.snapshot, state, book, it.round)
  }
}

pub data CountedRound { counts: InvoicedRound, snapshot: Snapshot }

fn released_rounds(state: State, viewer: Viewer) -> List<Int> {
  spec reader = private_rows.read_as(viewer.book())
  claim if succeeds {
    every round: Int { result.has(round) == state.is_released(reader, round) }
  }

  claim if succeeds { result.all_distinct(round => round) }

  rounds = state.rounds(viewer.book())
  var released = List<Int>()
  for done, next in rounds {
    invariant every round: Int {
      released.has(round) == (rounds[..done].has(round) and state.is_released(reader, round))
    }

    if access.proof(state, viewer, next).is_released() { released.push(next) }
  }

  released
}

fn read_round(state: State, viewer: Viewer, round: Int) -> Reading {
  claim if succeeds {
    result.round == round and is_true(result.snapshot, state, viewer.book(), round)
  }

  snapshot = Snapshot.of(access.markup(state, viewer, round))
  Reading { round, revision: state.revision(viewer.book(), round), snapshot }
}

pub fn read_ahead(state: State, viewer: Viewer) -> List<Reading> {
  claim if succeeds { are_current(result, state, viewer.book()) }

  released_rounds(state, viewer).map(round => read_round(state, viewer, round))
}

// `number` is the new invoice's, and `ahead` may have been read from an earlier state.
pub fn count_book(
  state: State,
  viewer: Viewer,
  number: Int,
  ahead: [Reading],
) -> List<CountedRound> {
  claim if succeeds {
    invoice_totals.are_released_rounds(result.map(it => it.counts), state, viewer.book())
  }

  // Each round is counted just as the bill counts it.
  claim if succeeds and are_current(ahead, state, viewer.book()) {
    every it in result {
      alterations.is_true_count(state, viewer.book(), it.counts.round, it.counts.altered)
    }
  }

  released_rounds(state, viewer).map(round => count_changes(state, viewer, round, number, ahead))
}

fn count_changes(
  state: State,
  viewer: Viewer,
  round: Int,
  number: Int,
  ahead: [Reading],
) -> CountedRound {
  claim if succeeds { result.counts.round == round }
  claim if succeeds and are_current(ahead, state, viewer.book()) {
    alterations.is_true_count(state, viewer.book(), round, result.counts.altered)
  }

  revision = state.revision(viewer.book(), round)
  reading = ahead.first_where(it => it.round == round and it.revision == revision)
    else read_round(state, viewer, round)
  now = reading.snapshot.altered
  was = access.lines_invoiced_before(state, viewer, round, number)
  counts = InvoicedRound {
    round,
    altered: now.count(),
    added: now.without(was).count(),
    removed: was.without(now).count(),
  }

  CountedRound { counts, snapshot: reading.snapshot }
}

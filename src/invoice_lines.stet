// The lines that an invoice added and removed.
import json { Json }
import server/http { Request, SignedIn }
import server/verbs { Verbs }
import ./access { Viewer }
import ./markup { Mark }
import ./paging { NumberedPage, WantedByNumber }
import ./state { database, State }
import ./stored_invoices { InvoicedRound }

pub fn add_routes(edit router: http.Router<Text>) {
  router.read("GET /books/:book/invoices/:number/lines", list)
}

pub type Change = added | removed
pub data ChangedLine { round: Int, line: Int, text: Text, change: Change, marks: List<Text> }
ChangedLine is Json

fn list(
  caller: SignedIn<Text>,
  request: Request,
  book: Str,
  number: Int,
  wanted: WantedByNumber,
) -> NumberedPage<ChangedLine> {
  database.read(request, state => page_of_lines(state, caller, book, number, wanted))
}

pub fn page_of_lines(
  state: State,
  caller: SignedIn<Text>,
  book: Str,
  number: Int,
  wanted: WantedByNumber,
) -> NumberedPage<ChangedLine> {
  viewer = access.viewer_for(state, caller, book)
  invoice = access.invoice(state, viewer, number)
  fill_page(state, viewer, number, invoice.rounds, wanted)
}

// An invoice may have millions of lines, so this reads only the rounds that are on the page.
fn fill_page(
  state: State,
  viewer: Viewer,
  number: Int,
  rounds: [InvoicedRound],
  wanted: WantedByNumber,
) -> NumberedPage<ChangedLine> {
  var items = List<ChangedLine>(), passed = 0
  for counts in rounds {
    start = max(wanted.from - 1 - passed, 0)
    size = min(counts.changed() - start, wanted.limit - items.size)
    if size > 0 {
      items.append(lines_in_round(state, viewer, counts.round, number, start, size))
    }

    passed += counts.changed()
  }

  next = wanted.from + items.size
  NumberedPage { items, next: if next <= passed { next } else { none } }
}

// `size` of the lines that the invoice changed in one round, after the first `start` of them.
fn lines_in_round(
  state: State,
  viewer: Viewer,
  round: Int,
  number: Int,
  start: Int,
  size: Int,
) -> List<ChangedLine> {
  snapshot = access.snapshot(state, viewer, round, number)
  was = access.lines_invoiced_before(state, viewer, round, number)
  changed = snapshot.altered.differences(was)
  lines = changed[start..start + size]
  marks = marks_on(lines, snapshot.billed_marks(access.markup(state, viewer, round)))
  access.read_lines(state, viewer, round, text => List.filled_by(size, i => {
    line = lines[i]
    change: Change = if snapshot.altered.has(line) { :added } else { :removed }
    ChangedLine { round, line, text: text[line - 1], change, marks: marks[i] }
  }))
}

// For each of these lines, which are in order, the ids of the marks that touch it.
fn marks_on(lines: [Int], marks: [Mark]) -> List<List<Text>> {
  var ids = List.filled(lines.size, List<Text>())
  for mark in marks {
    range = mark.range()
    first = lines.partition_point(line => line < range.from.line)
    end = lines.partition_point(line => line <= range.last_line())
    for i in first..end { ids[i].push(mark.id) }
  }

  ids
}

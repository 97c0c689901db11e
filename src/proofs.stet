// Each round of a book's proofs, as numbered lines.
import error
import json { Json }
import server/http { Created, Reply, Request, Response, SignedIn }
import server/private_rows { Private }
import server/verbs { Verbs }
import ./access { Viewer }
import ./paging { WantedByNumber }
import ./state { database, Lines, mark_at, MarkTable, Proof, ProofText, Release, State }

pub fn add_routes(edit router: http.Router<Text>) {
  router.with(http.Options { max_body: 16 << 20, cpu: 5s }, group => {
    group.write("POST /books/:book/proofs", upload)
    group.write("PUT /books/:book/proofs/:round/lines", replace_lines)
  })

  router.read("GET /books/:book/proofs", list)
  router.read("GET /books/:book/proofs/:round/lines", list_lines)
}

const max_rounds = 50

data NewProof is Json { lines: Lines }

pub data ProofView is Json {
  round: Int,
  version: Int,
  line_count: Int,
  uploaded_at: Moment,
  release: Release?,
}

pub fn view(round: Int, proof: Proof) -> ProofView {
  ProofView {
    round,
    version: proof.version,
    line_count: proof.line_count,
    uploaded_at: proof.uploaded_at,
    release: proof.release,
  }
}

fn upload(
  caller: SignedIn<Text>,
  request: Request,
  book: Str,
  body: http.Later<NewProof>,
) -> Response {
  // A body this large is costly to parse, so that's only done for someone who may send it, and
  // other requests go on meanwhile. The change checks again, since they may lose their seat.
  access.viewer_for(database.state(), caller, book).permit(:upload)
  new = request.compute(() => body.read())

  database.write(request, caller, (state, tx) => {
    viewer = access.writer_for(state, tx, book)
    viewer.permit(:upload)
    access.check_not_closed(state, viewer)
    round = state.proofs.count_under(book) + 1
    if round > 1 and not access.proof(state, viewer, round - 1).is_released() {
      fail error.conflict("the last proof hasn't been released", code: "still_open")
    }

    if round > max_rounds {
      fail error.conflict("this book has too many rounds", code: "too_many")
    }

    proof = Proof { line_count: new.lines.size, uploaded_at: tx.now }
    state.proofs.insert((book, round), Private(book, proof))
    state.texts.insert((book, round), Private(book, ProofText { lines: new.lines }))
    Created(view(round, proof)).respond()
  })
}

fn replace_lines(
  caller: SignedIn<Text>,
  request: Request,
  book: Str,
  round: Int,
  body: http.Later<NewProof>,
) -> Response {
  // As in `upload`, the body is parsed only for someone who may send it.
  access.viewer_for(database.state(), caller, book).permit(:replace)
  new = request.compute(() => body.read())

  database.write(request, caller, (state, tx) => {
    viewer = access.writer_for(state, tx, book)
    http.json_of(200, view(round, replace_text(edit state, viewer, round, new.lines, tx.now)))
  })
}

fn replace_text(edit state: State, viewer: Viewer, round: Int, lines: Lines, now: Moment) -> Proof {
  spec key = (viewer.book(), round)
  spec reader = private_rows.read_as(viewer.book())

  // It uses up no round, and changes no other round.
  claim if succeeds { (old state).proofs.row(key) is not none }
  claim state.proofs.differs_only_at((old state).proofs, key)
  claim state.texts.differs_only_at((old state).texts, key)

  // It saves the text that was sent, as the next version.
  claim if succeeds {
    state.texts.row(key)?.read(reader) is some(text)
      and text.lines == lines
      and state.proofs.row(key)?.read(reader) == result
      and result.line_count == lines.size
      and (old state).proofs.row(key)?.read(reader)?.version == result.version - 1
  }

  // Each mark stays as it is, unless it's removed from this proof.
  claim every at: (Text, Int, Text) {
    identical(state.marks.row(at), (old state).marks.row(at))
      or (succeeds and (at.0, at.1) == key and state.marks.row(at) is none)
  }

  // It removes just the marks that touch a line which it changes or drops, and they're rejected.
  claim if succeeds and (old state).texts.row(key)?.read(reader) is some(text) {
    every id: Text {
      if mark_at((old state).marks, reader, round, id) is some(mark) {
        is_kept = state.marks.row((key.0, round, id)) is not none
        is_kept == mark.range().survives(text.lines, lines) and (is_kept or not mark.stands())
      }
    }
  }

  // Nothing stops an editor but a pending or approved mark on a line that would change. So they can
  // always clear the way, by rejecting marks.
  claim if viewer.role_in_book() is :editor
      and (old state).proofs.row(key)?.read(reader)?.is_released() == false
      and (old state).texts.row(key)?.read(reader) is some(text) {
    succeeds == every id: Text {
      if mark_at((old state).marks, reader, round, id) is some(mark) and mark.stands() {
        mark.range().survives(text.lines, lines)
      }
    }
  }

  viewer.permit(:replace)
  was = access.open_proof(state, viewer, round)
  disturbed = access.disturbed_marks(state, viewer, round, lines)
  holding = disturbed.values().filter(mark => mark.stands()).map(mark => mark.range().from)
  if holding.min_by(from => (from.line, from.offset)) is some(first) {
    fail error.conflict(
      "a line that the mark at {first.line}:{first.offset} touches would change",
      code: "marked",
    )
  }

  book = viewer.book()
  remove_marks(edit state.marks, book, round, disturbed.keys())
  proof = Proof { line_count: lines.size, uploaded_at: now, version: was.version + 1 }
  state.proofs.put((book, round), Private(book, proof))
  state.texts.put((book, round), Private(book, ProofText { lines }))
  proof
}

fn remove_marks(edit marks: MarkTable, book: Str, round: Int, ids: [Text]) {
  claim every at: (Text, Int, Text) {
    is_listed = at.0 == book and at.1 == round and ids.has(at.2)
    if is_listed { marks.row(at) is none } else { identical(marks.row(at), (old marks).row(at)) }
  }

  for id in ids { marks.remove((book, round, id)) }
}

pub data ProofsView is Json { items: List<ProofView> }

fn list(caller: SignedIn<Text>, request: Request, book: Str) -> ProofsView {
  database.read(request, state => all_proofs(state, caller, book))
}

pub fn all_proofs(state: State, caller: SignedIn<Text>, book: Str) -> ProofsView {
  viewer = access.viewer_for(state, caller, book)
  ProofsView {
    items: state.rounds(book).map(round => view(round, access.proof(state, viewer, round))),
  }
}

pub data LineView is Json { line: Int, text: Text }
pub data LinesView { version: Int, items: List<LineView>, next: Int? }
pub LinesView is Json { writes_null = true }

fn list_lines(
  caller: SignedIn<Text>,
  request: Request,
  book: Str,
  round: Int,
  wanted: WantedByNumber,
) -> LinesView {
  database.read(request, state => page_of_lines(state, caller, book, round, wanted))
}

pub fn page_of_lines(
  state: State,
  caller: SignedIn<Text>,
  book: Str,
  round: Int,
  wanted: WantedByNumber,
) -> LinesView {
  viewer = access.viewer_for(state, caller, book)
  page = access.read_lines(state, viewer, round, lines => {
    paging.by_number(lines.size, wanted, line => LineView { line, text: lines[line - 1] })
  })

  LinesView {
    version: access.proof(state, viewer, round).version,
    items: page.items,
    next: page.next,
  }
}

// An editor replaces the text of a proof that hasn't been released. Marks don't move, so a text is
// refused if it would disturb one that stands. text_changes.stet says what disturbs a mark.
import error
import server/http { Request, Response, SignedIn }
import server/private_rows { Private }
import server/verbs { Verbs }
import ./access { Viewer }
import ./proofs { NewProof }
import ./state { database, Lines, mark_at, MarkTable, Proof, ProofText, State }

pub fn add_routes(edit router: http.Router<Text>) {
  router.with(proofs.whole_text_limits, group => {
    group.write("PUT /books/:book/proofs/:round/lines", replace_lines)
  })
}

fn replace_lines(
  caller: SignedIn<Text>,
  request: Request,
  book: Str,
  round: Int,
  body: http.Later<NewProof>,
) -> Response {
  new = proofs.parse_if_allowed(caller, request, book, :replace, body)
  database.write(request, caller, (state, tx) => {
    viewer = access.writer_for(state, tx, book)
    proof = replace_text(edit state, viewer, round, new.lines, tx.now)
    http.json_of(200, proofs.view(round, proof))
  })
}

fn replace_text(edit state: State, viewer: Viewer, round: Int, lines: Lines, now: Moment) -> Proof {
  spec key = (viewer.book(), round)
  spec reader = private_rows.read_as(viewer.book())

  // It uses up no round, and changes no other round.
  claim if succeeds { (old state).proofs.row(key) is not none }
  claim state.proofs.differs_only_at((old state).proofs, key)
  claim state.texts.differs_only_at((old state).texts, key)

  // It saves the text that was sent, as the next version.
  claim if succeeds {
    state.texts.row(key)?.read(reader) is some(text)
      and text.lines == lines
      and state.proofs.row(key)?.read(reader) == result
      and result.line_count == lines.size
      and (old state).proofs.row(key)?.read(reader)?.version == result.version - 1
  }

  // Each mark stays as it is, unless it's removed from this proof.
  claim every at: (Text, Int, Text) {
    identical(state.marks.row(at), (old state).marks.row(at))
      or (succeeds and (at.0, at.1) == key and state.marks.row(at) is none)
  }

  // It removes just the marks that it disturbs, and they're rejected.
  claim if succeeds and (old state).texts.row(key)?.read(reader) is some(text) {
    every id: Text {
      if mark_at((old state).marks, reader, round, id) is some(mark) {
        is_kept = state.marks.row((key.0, round, id)) is not none
        is_kept != mark.range().is_disturbed(text.lines, lines) and (is_kept or not mark.stands())
      }
    }
  }

  // Nothing stops an editor but a pending or approved mark that would be disturbed. So they can
  // always clear the way, by rejecting marks.
  claim if viewer.role_in_book() is :editor
      and (old state).proofs.row(key)?.read(reader)?.is_released() == false
      and (old state).texts.row(key)?.read(reader) is some(text) {
    succeeds == every id: Text {
      if mark_at((old state).marks, reader, round, id) is some(mark) and mark.stands() {
        not mark.range().is_disturbed(text.lines, lines)
      }
    }
  }

  viewer.permit(:replace)
  was = access.open_proof(state, viewer, round)
  disturbed = access.disturbed_marks(state, viewer, round, lines)
  starts = disturbed.values().filter(mark => mark.stands()).map(mark => mark.range().from)
  if starts.min_by(from => (from.line, from.offset)) is some(first) {
    fail error.conflict(
      "a line that the mark at {first.line}:{first.offset} touches would change",
      code: "marked",
    )
  }

  book = viewer.book()
  remove_marks(edit state.marks, book, round, disturbed.keys())
  proof = Proof { line_count: lines.size, uploaded_at: now, version: was.version + 1 }
  state.proofs.put((book, round), Private(book, proof))
  state.texts.put((book, round), Private(book, ProofText { lines }))
  proof
}

fn remove_marks(edit marks: MarkTable, book: Str, round: Int, ids: [Text]) {
  claim every at: (Text, Int, Text) {
    is_listed = at.0 == book and at.1 == round and ids.has(at.2)
    if is_listed { marks.row(at) is none } else { identical(marks.row(at), (old marks).row(at)) }
  }

  for id in ids { marks.remove((book, round, id)) }
}

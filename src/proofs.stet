// Uploading and reading each round of a book's proofs, as numbered lines.
import error
import format { Flat }
import json { Json }
import server/http { Created, Reply, Request, Response, SignedIn }
import server/private_rows { Private }
import server/verbs { Verbs }
import ./access { Action }
import ./paging { NumberedPage, WantedByNumber }
import ./state { database, Lines, Proof, ProofText, Release, State }

pub fn add_routes(edit router: http.Router<Text>) {
  router.with(whole_text_limits, group => group.write("POST /books/:book/proofs", upload))
  router.read("GET /books/:book/proofs", list)
  router.read("GET /books/:book/proofs/:round/lines", list_lines)
}

const max_rounds = 50

// For a route whose body is a proof's whole text.
pub const whole_text_limits = http.Options { max_body: 16 << 20, cpu: 5s }

pub data NewProof is Json { lines: Lines }

// A body this large is costly to parse, so that's only done for someone who may send it, and other
// requests go on meanwhile. The change has to check again, since they may lose their seat.
pub fn parse_if_allowed(
  caller: SignedIn<Text>,
  request: Request,
  book: Str,
  action: Action,
  body: http.Later<NewProof>,
) -> NewProof {
  access.viewer_for(database.state(), caller, book).permit(action)
  request.compute(() => body.read())
}

pub data ProofView is Json {
  round: Int,
  version: Int,
  line_count: Int,
  uploaded_at: Moment,
  release: Release?,
}

pub fn view(round: Int, proof: Proof) -> ProofView {
  ProofView {
    round,
    version: proof.version,
    line_count: proof.line_count,
    uploaded_at: proof.uploaded_at,
    release: proof.release,
  }
}

fn upload(
  caller: SignedIn<Text>,
  request: Request,
  book: Str,
  body: http.Later<NewProof>,
) -> Response {
  new = parse_if_allowed(caller, request, book, :upload, body)
  database.write(request, caller, (state, tx) => {
    viewer = access.writer_for(state, tx, book)
    viewer.permit(:upload)
    access.check_not_closed(state, viewer)
    round = state.proofs.count_under(book) + 1
    if round > 1 and not access.proof(state, viewer, round - 1).is_released() {
      fail error.conflict("the last proof hasn't been released", code: "still_open")
    }

    if round > max_rounds {
      fail error.conflict("this book has too many rounds", code: "too_many")
    }

    proof = Proof { line_count: new.lines.size, uploaded_at: tx.now }
    state.proofs.insert((book, round), Private(book, proof))
    state.texts.insert((book, round), Private(book, ProofText { lines: new.lines }))
    Created(view(round, proof)).respond()
  })
}

pub data ProofsView is Json { items: List<ProofView> }

fn list(caller: SignedIn<Text>, request: Request, book: Str) -> ProofsView {
  database.read(request, state => all_proofs(state, caller, book))
}

pub fn all_proofs(state: State, caller: SignedIn<Text>, book: Str) -> ProofsView {
  viewer = access.viewer_for(state, caller, book)
  ProofsView {
    items: state.rounds(book).map(round => view(round, access.proof(state, viewer, round))),
  }
}

pub data LineView is Json { line: Int, text: Text }
pub data LinesView is Json { version: Int, page: Flat<NumberedPage<LineView>> }

fn list_lines(
  caller: SignedIn<Text>,
  request: Request,
  book: Str,
  round: Int,
  wanted: WantedByNumber,
) -> LinesView {
  database.read(request, state => page_of_lines(state, caller, book, round, wanted))
}

pub fn page_of_lines(
  state: State,
  caller: SignedIn<Text>,
  book: Str,
  round: Int,
  wanted: WantedByNumber,
) -> LinesView {
  viewer = access.viewer_for(state, caller, book)
  page = access.read_lines(state, viewer, round, lines => {
    paging.by_number(lines.size, wanted, line => LineView { line, text: lines[line - 1] })
  })

  LinesView { version: access.proof(state, viewer, round).version, page: Flat(page) }
}

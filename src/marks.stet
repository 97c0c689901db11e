// Authors and proofreaders mark corrections on a proof.
import error
import json { Json }
import server/http { Created, Reply, Request, Response, SignedIn }
import server/private_rows { Private }
import server/verbs { Verbs }
import ./access { Viewer }
import ./markup { Kind, Mark, Note, Proposal, Replacement, Ruling, Status }
import ./paging { Page, Wanted }
import ./ranges { Range }
import ./state { database, State }

pub fn add_routes(edit router: http.Router<Text>) {
  router.write("POST /books/:book/proofs/:round/marks", add)
  router.read("GET /books/:book/proofs/:round/marks", list)
  router.read("GET /books/:book/proofs/:round/marks/:id", show)
  router.write("DELETE /books/:book/proofs/:round/marks/:id", withdraw)
}

pub const excerpt_chars = 200

pub fn excerpt(state: State, viewer: Viewer, round: Int, range: Range) -> Text {
  access.read_lines(state, viewer, round, lines => range.excerpt(lines, excerpt_chars))
}

pub data MarkView {
  id: Text,
  maker: Text,
  range: Range,
  excerpt: Text,
  replacement: Text,
  note: Text,
  marked_as: Kind,
  kind: Kind,
  reclassified_by: Text?,
  status: Status,
  ruling: Ruling?,
}

pub MarkView is Json

pub fn view(state: State, viewer: Viewer, round: Int, mark: Mark) -> MarkView {
  MarkView {
    id: mark.id,
    maker: mark.proposal.maker,
    range: mark.range(),
    excerpt: excerpt(state, viewer, round, mark.range()),
    replacement: mark.proposal.replacement,
    note: mark.proposal.note,
    marked_as: mark.proposal.marked_as,
    kind: mark.kind,
    reclassified_by: mark.reclassified_by,
    status: mark.status(access.proof(state, viewer, round).is_released()),
    ruling: mark.ruling?.value,
  }
}

data NewMark is Json {
  range: Range,
  replacement: Replacement,
  kind: Kind,
  note: Note = "",
  version: Int = 1,
}

fn add(caller: SignedIn<Text>, request: Request, book: Str, round: Int, new: NewMark) -> Response {
  database.write(request, caller, (state, tx) => {
    viewer = access.writer_for(state, tx, book)
    viewer.permit(if new.kind is :alteration { :alter } else { :mark })
    if access.open_proof(state, viewer, round).version != new.version {
      fail error.conflict("that isn't the proof's version, so read it again", code: "replaced")
    }

    if not access.read_lines(state, viewer, round, lines => new.range.fits(lines)) {
      fail error.bad_request("the range isn't within the proof's text", code: "outside_proof")
    }

    proposal = Proposal {
      maker: tx.user_id,
      is_by_author: viewer.role_in_book() is :author,
      range: new.range,
      replacement: new.replacement,
      note: new.note,
      marked_as: new.kind,
      version: new.version,
    }

    mark = Mark { id: tx.new_id(), proposal: Frozen.of(proposal), kind: new.kind }
    state.marks.insert((book, round, mark.id), Private(book, mark))
    Created(view(state, viewer, round, mark)).respond()
  })
}

fn list(
  caller: SignedIn<Text>,
  request: Request,
  book: Str,
  round: Int,
  wanted: Wanted,
) -> Page<MarkView> {
  database.read(request, state => page_of_marks(state, caller, book, round, wanted))
}

pub fn page_of_marks(
  state: State,
  caller: SignedIn<Text>,
  book: Str,
  round: Int,
  wanted: Wanted,
) -> Page<MarkView> {
  viewer = access.viewer_for(state, caller, book)
  viewer.permit(:see_marks)
  _ = access.proof(state, viewer, round)
  rows = state.marks.all().under((book, round))
  paging.of(rows.page(wanted.from, wanted.limit, ((_, _, id), _) => {
    view(state, viewer, round, access.mark(state, viewer, round, id))
  }))
}

fn show(caller: SignedIn<Text>, request: Request, book: Str, round: Int, id: Str) -> MarkView {
  database.read(request, state => one_mark(state, caller, book, round, id))
}

pub fn one_mark(state: State, caller: SignedIn<Text>, book: Str, round: Int, id: Str) -> MarkView {
  viewer = access.viewer_for(state, caller, book)
  view(state, viewer, round, access.mark(state, viewer, round, id))
}

fn withdraw(caller: SignedIn<Text>, request: Request, book: Str, round: Int, id: Str) -> Response {
  database.write(request, caller, (state, tx) => {
    viewer = access.writer_for(state, tx, book)
    mark = access.own_mark(state, viewer, round, id)
    _ = access.open_proof(state, viewer, round)
    if mark.ruling is not none {
      fail error.conflict("an editor has ruled on it", code: "ruled_on")
    }

    state.marks.remove((book, round, id))
    http.empty(204)
  })
}

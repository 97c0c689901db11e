// Editors see which marks overlap, rule on them, and correct their kinds.
import error
import json { Json }
import server/http { Request, Response, SignedIn }
import server/private_rows { Private }
import server/verbs { Verbs }
import ./access
import ./marks
import ./markup { Kind, Note, Ruling, Verdict }
import ./ranges { Range }
import ./state { database, State }

pub fn add_routes(edit router: http.Router<Text>) {
  router.read("GET /books/:book/proofs/:round/overlaps", list_overlaps)
  router.write("PUT /books/:book/proofs/:round/marks/:id/ruling", rule)
  router.write("PUT /books/:book/proofs/:round/marks/:id/kind", reclassify)
}

pub data OverlapView { range: Range, excerpt: Text, marks: List<Text> }
pub data OverlapsView is Json { items: List<OverlapView> }

fn list_overlaps(caller: SignedIn<Text>, request: Request, book: Str, round: Int) -> OverlapsView {
  database.read(request, state => all_overlaps(state, caller, book, round))
}

pub fn all_overlaps(state: State, caller: SignedIn<Text>, book: Str, round: Int) -> OverlapsView {
  viewer = access.viewer_for(state, caller, book)
  items = access.markup(state, viewer, round).overlaps().map(overlap => {
    excerpt = marks.excerpt(state, viewer, round, overlap.range)
    OverlapView { range: overlap.range, excerpt, marks: overlap.marks }
  })

  OverlapsView { items }
}

data NewRuling is Json { verdict: Verdict, note: Note = "" }

fn rule(
  caller: SignedIn<Text>,
  request: Request,
  book: Str,
  round: Int,
  id: Str,
  new: NewRuling,
) -> Response {
  database.write(request, caller, (state, tx) => {
    viewer = access.writer_for(state, tx, book)
    viewer.permit(:rule)
    tx.allow_when_full()  // or an author could be billed for a mark that can't be rejected
    _ = access.open_proof(state, viewer, round)
    var mark = access.mark(state, viewer, round, id)
    if new.verdict is :approved and access.has_approved_rival(state, viewer, round, mark) {
      fail error.conflict("it overlaps an approved mark, so reject that first", code: "overlaps")
    }

    mark.ruling = Frozen.of(Ruling { verdict: new.verdict, editor: tx.user_id, note: new.note })
    state.marks.put((book, round, id), Private(book, mark))
    http.json_of(200, marks.view(state, viewer, round, mark))
  })
}

data NewKind is Json { kind: Kind }

// This still works after a release, since that's when the typesetter first sees what's called their
// mistake, and can dispute it.
fn reclassify(
  caller: SignedIn<Text>,
  request: Request,
  book: Str,
  round: Int,
  id: Str,
  new: NewKind,
) -> Response {
  database.write(request, caller, (state, tx) => {
    viewer = access.writer_for(state, tx, book)
    viewer.permit(:rule)
    tx.allow_when_full()  // as for a ruling
    var mark = access.mark(state, viewer, round, id)
    access.check_not_closed(state, viewer)
    if new.kind is :alteration and not mark.proposal.is_by_author {
      fail error.conflict("only an author's mark can be an alteration", code: "not_by_author")
    }

    if mark.kind != new.kind {
      mark.kind = new.kind
      mark.reclassified_by = tx.user_id
      state.marks.put((book, round, id), Private(book, mark))
      state.revisions.put((book, round), state.revision(book, round) + 1)
    }

    http.json_of(200, marks.view(state, viewer, round, mark))
  })
}

// Editors see which marks overlap, and rule on them.
import error
import json { Json }
import server/http { Request, Response, SignedIn }
import server/private_rows { Private }
import server/verbs { Verbs }
import ./access
import ./marks
import ./markup { Note, Overlap, Ruling, Verdict }
import ./state { database }

pub fn add_routes(edit router: http.Router<Text>) {
  router.read("GET /books/:book/proofs/:round/overlaps", list_overlaps)
  router.write("PUT /books/:book/proofs/:round/marks/:id/ruling", rule)
}

data OverlapsView is Json { items: List<Overlap> }

fn list_overlaps(caller: SignedIn<Text>, request: Request, book: Str, round: Int) -> OverlapsView {
  database.read(request, state => {
    viewer = access.viewer_for(state, caller, book)
    OverlapsView { items: access.markup(state, viewer, round).overlaps() }
  })
}

data NewRuling is Json { verdict: Verdict, note: Note = "" }

fn rule(
  caller: SignedIn<Text>,
  request: Request,
  book: Str,
  round: Int,
  id: Str,
  new: NewRuling,
) -> Response {
  database.write(request, caller, (state, tx) => {
    viewer = access.writer_for(state, tx, book)
    viewer.permit(:rule)
    _ = access.open_proof(state, viewer, round)
    var mark = access.mark(state, viewer, round, id)
    if new.verdict is :approved and access.markup(state, viewer, round).has_approved_rival(mark) {
      fail error.conflict("it overlaps an approved mark, so reject that first", code: "overlaps")
    }

    mark.ruling = Ruling { verdict: new.verdict, editor: tx.user_id, note: new.note }
    state.marks.put((book, round, id), Private(book, mark))
    http.json_of(200, marks.view(state, viewer, round, mark))
  })
}

// An editor releases a proof, and the typesetter collects its corrections.
import error
import json { Json }
import server/http { Request, Response, SignedIn }
import server/private_rows { Private }
import server/verbs { Verbs }
import ./access
import ./marks
import ./markup { Kind, Mark }
import ./paging { NumberedPage, WantedByNumber }
import ./proofs
import ./ranges { Range }
import ./state { database, Line, Release, State }

pub fn add_routes(edit router: http.Router<Text>) {
  router.write("POST /books/:book/proofs/:round/release", release_proof)
  router.read("GET /books/:book/proofs/:round/corrections", collect)
}

// A released proof takes no more marks or rulings, so nothing can come to overlap a correction
// that the typesetter already has.
fn release_proof(caller: SignedIn<Text>, request: Request, book: Str, round: Int) -> Response {
  database.write(request, caller, (state, tx) => {
    viewer = access.writer_for(state, tx, book)
    viewer.permit(:rule)

    // A release adds almost nothing, but with an idempotency key its reply is stored too, and a
    // full memory would refuse that.
    tx.allow_when_full()
    var proof = access.open_proof(state, viewer, round)
    if not access.markup(state, viewer, round).is_settled() {
      fail error.conflict("some marks still overlap", code: "overlaps")
    }

    if access.orphaned_alteration(state, viewer, round) is some(mark) {
      // The server made the id, so it's safe to log.
      fail error.conflict(
        error.any_text("the maker of alteration {mark.id} isn't an author now, so rule on it"),
        code: "needs_ruling",
      )
    }

    proof.release = Release { editor: tx.user_id, at: tx.now }
    state.proofs.put((book, round), Private(book, proof))
    http.json_of(200, proofs.view(round, proof))
  })
}

pub data CorrectionView {
  id: Text,
  range: Range,
  excerpt: Text,
  replacement: Text,
  note: Text,
  kind: Kind,
}

CorrectionView is Json

fn collect(
  caller: SignedIn<Text>,
  request: Request,
  book: Str,
  round: Int,
  wanted: WantedByNumber,
) -> NumberedPage<CorrectionView> {
  database.read(request, state => page_of_corrections(state, caller, book, round, wanted))
}

pub fn page_of_corrections(
  state: State,
  caller: SignedIn<Text>,
  book: Str,
  round: Int,
  wanted: WantedByNumber,
) -> NumberedPage<CorrectionView> {
  spec reader = private_rows.read_as(book)

  // Nothing is sent before the release, and then nobody who works on the book is refused.
  claim succeeds
    == (state.is_released(reader, round)
      and state.role_in(book, caller.id, caller.role) is not none
      and state.texts.row((book, round)) is not none)

  // They're sent only approved marks, as they were made.
  claim if succeeds {
    every item in result.items {
      any id: Text {
        state.approved_at(reader, round, id) is some(mark) and shows(item, mark)
      }
    }
  }

  claim if succeeds {
    every i in 1..result.items.size {
      not result.items[i].range.sorts_before(result.items[i - 1].range)
    }
  }

  // If they fit on one page, none is left out. `render` says how longer lists are split.
  claim if succeeds and wanted.from == 1 and result.next is none {
    every id: Text {
      if state.approved_at(reader, round, id) is some(mark) {
        any item in result.items { shows(item, mark) }
      }
    }
  }

  viewer = access.viewer_for(state, caller, book)
  corrections = access.corrections(state, viewer, round)
    else fail error.conflict("an editor hasn't released this proof yet", code: "still_open")

  access.read_lines(state, viewer, round, lines => render(corrections, lines, wanted))
}

spec fn shows(item: CorrectionView, mark: Mark) -> Bool {
  item.id == mark.id
    and item.range == mark.proposal.range
    and item.replacement == mark.proposal.replacement
    and item.note == mark.proposal.note
    and item.kind == mark.kind
}

fn render(
  corrections: [Mark],
  lines: [Line],
  wanted: WantedByNumber,
) -> NumberedPage<CorrectionView> {
  // A page goes on from where it was asked to, so following `next` gives each correction once.
  claim result.items.size == (corrections.size - (wanted.from - 1)).clamp(0, wanted.limit)
  claim every i in 0..result.items.size { shows(result.items[i], corrections[wanted.from - 1 + i]) }
  claim if wanted.from + result.items.size <= corrections.size {
    result.next == wanted.from + result.items.size
  } else {
    result.next is none
  }

  paging.by_number(corrections.size, wanted, number => {
    mark = corrections[number - 1]
    CorrectionView {
      id: mark.id,
      range: mark.range(),
      excerpt: mark.range().excerpt(lines, marks.excerpt_chars),
      replacement: mark.proposal.replacement,
      note: mark.proposal.note,
      kind: mark.kind,
    }
  })
}

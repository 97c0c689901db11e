// Who may do what. Handlers look inside a book's rows only through these functions, and don't test
// the caller themselves.

import error
import server/http { SignedIn }
import server/private_rows { Reader }
import server/saved_state { Tx }
import ./contracts { Contract, Money }
import ./line_sets { LineSet }
import ./markup { Mark, Markup }
import ./state { Book, contents, Line, opened, Proof, publisher_rank, Role, State }
import ./stored_invoices { Invoice, Snapshot }

pub type Action = see_money | see_marks | upload | replace | mark | alter | rule | invoice

table may(action: Action, role: Role) -> Bool {
  :see_money | :publisher or :author or :editor => true
  :see_marks | :publisher or :author or :proofreader or :editor => true
  :upload    | :editor or :typesetter           => true
  :replace   | :editor                          => true
  :mark      | :author or :proofreader          => true
  :alter     | :author                          => true
  :rule      | :editor                          => true
  :invoice   | :publisher                       => true
  _          | _                                => false
}

// Who is asking, and about which book.
pub check Viewer { reader: Reader, id: Text, role: Role }

// A book that the caller doesn't work on gets 404, as if it didn't exist.
pub fn viewer_for(state: State, caller: SignedIn<Text>, book: Str) -> Viewer {
  claim succeeds == (state.role_in(book, caller.id, caller.role) is not none)
  claim if succeeds {
    result.reader.owner == book and state.role_in(book, caller.id, caller.role) == result.role
  }

  role = error.found(state.role_in(book, caller.id, caller.role))
  Viewer { reader: private_rows.read_as(book), id: caller.id, role }
}

// The same, for whoever a change is made for. Use it inside a change, so that a proof of the rules
// knows who that is.
pub fn writer_for(state: State, tx: Tx, book: Str) -> Viewer {
  claim succeeds == (state.role_in(book, tx.user_id, tx.role) is not none)
  claim if succeeds {
    result.reader.owner == book and state.role_in(book, tx.user_id, tx.role) == result.role
  }

  role = error.found(state.role_in(book, tx.user_id, tx.role))
  Viewer { reader: private_rows.read_as(book), id: tx.user_id, role }
}

fn not_allowed() -> error.Error {
  error.forbidden("your role can't do that", code: "not_allowed")
}

pub fn Viewer.permit(self, action: Action) {
  if not may(action, @role) { fail not_allowed() }
}

pub fn Viewer.book(self) -> Str { @reader.owner }
pub fn Viewer.role_in_book(self) -> Role { @role }

// The part of a book that everyone who works on it may see, and its contract if they may see that.
pub data Cover { title: Text, contract: Contract? }

pub fn cover(state: State, viewer: Viewer) -> Cover {
  claim if result.contract is not none { viewer.role is not :proofreader | :typesetter }

  Book { title, contract } =
    opened(state.books.get(viewer.book()), viewer.reader) else panic("a viewer's book exists")
  Cover { title, contract: if may(:see_money, viewer.role) { contract } else { none } }
}

pub fn contract(state: State, viewer: Viewer) -> Contract {
  cover(state, viewer).contract else fail not_allowed()
}

pub fn check_not_closed(state: State, viewer: Viewer) {
  if state.is_closed(viewer.book()) { fail error.conflict("this book is closed", code: "closed") }
}

pub fn sees_every_book(caller: SignedIn<Text>) -> Bool { caller.role >= publisher_rank }

pub fn proof(state: State, viewer: Viewer, round: Int) -> Proof {
  error.found(opened(state.proofs.get((viewer.book(), round)), viewer.reader))
}

// Lends a proof's lines to `use`, since they're too many to copy for each request.
pub fn read_lines<T: Owned>(state: State, viewer: Viewer, round: Int, use: fn([Line]) -> T) -> T {
  error.found(state.texts.read((viewer.book(), round), stored => {
    use(contents(stored, viewer.reader).lines)
  }))
}

pub fn mark(state: State, viewer: Viewer, round: Int, id: Str) -> Mark {
  claim if succeeds { viewer.role is not :typesetter }

  viewer.permit(:see_marks)
  error.found(opened(state.marks.get((viewer.book(), round, id)), viewer.reader))
}

pub fn own_mark(state: State, viewer: Viewer, round: Int, id: Str) -> Mark {
  found = mark(state, viewer, round, id)
  if found.proposal.maker != viewer.id {
    fail error.forbidden("that isn't your mark", code: "not_yours")
  }

  found
}

pub fn markup(state: State, viewer: Viewer, round: Int) -> Markup {
  claim if succeeds { viewer.role is not :typesetter }

  viewer.permit(:see_marks)
  error.found(state.markup(viewer.reader, round))
}

pub fn has_approved_rival(state: State, viewer: Viewer, round: Int, marked: Mark) -> Bool {
  viewer.permit(:see_marks)
  error.found(state.has_approved_rival(viewer.reader, round, marked))
}

pub fn orphaned_alteration(state: State, viewer: Viewer, round: Int) -> Mark? {
  viewer.permit(:see_marks)
  state.orphaned_alteration(viewer.reader, round)
}

pub fn disturbed_marks(state: State, viewer: Viewer, round: Int, lines: [Line]) -> Map<Text, Mark> {
  viewer.permit(:see_marks)
  state.disturbed_marks(viewer.reader, round, lines)
}

// A proof that's still taking marks and rulings.
pub fn open_proof(state: State, viewer: Viewer, round: Int) -> Proof {
  found = proof(state, viewer, round)
  if found.is_released() {
    fail error.conflict("this proof has been released", code: "released")
  }

  // The rules keep this from happening. But their proofs start from any stored rows at all, so
  // without this test they couldn't show that a closed book's proofs and marks never change.
  if state.is_closed(viewer.book()) { panic("a closed book has no open proof") }
  found
}

// The only marks that a typesetter may see. It's none until the proof is released.
pub fn corrections(state: State, viewer: Viewer, round: Int) -> List<Mark>? {
  error.found(state.markup(viewer.reader, round)).corrections()
}

pub fn invoice_count(state: State, viewer: Viewer) -> Size {
  claim if succeeds { viewer.role is not :proofreader | :typesetter }

  viewer.permit(:see_money)
  state.invoices.count_under(viewer.book())
}

pub fn invoice(state: State, viewer: Viewer, number: Int) -> Invoice {
  claim if succeeds { viewer.role is not :proofreader | :typesetter }

  viewer.permit(:see_money)
  error.found(opened(state.invoices.get((viewer.book(), number)), viewer.reader))
}

// The sum of the book's invoices, which a rule keeps equal to the last one's total.
pub fn invoiced(state: State, viewer: Viewer) -> Money {
  last = invoice_count(state, viewer)
  if last == 0 { return 0 }
  stored = state.invoices.get((viewer.book(), last)) else panic("invoices' numbers have no gaps")
  contents(stored, viewer.reader).total
}

// A round whose lines this invoice changed, as the invoice found it.
pub fn snapshot(state: State, viewer: Viewer, round: Int, number: Int) -> Snapshot {
  viewer.permit(:see_money)
  opened(state.snapshots.get((viewer.book(), round, number)), viewer.reader)
    else panic("an invoice has a snapshot of each round that it changed")
}

// The round's lines that counted as altered on the invoice before this one.
pub fn lines_invoiced_before(state: State, viewer: Viewer, round: Int, number: Int) -> LineSet {
  viewer.permit(:see_money)
  book = viewer.book()
  earlier = state.snapshots.all().under((book, round)).before((book, round, number))
  [stored] = earlier.reversed().limit(1).values() else return LineSet {}
  contents(stored, viewer.reader).altered
}

// Proves that no GET tells a typesetter anything about unreleased marks, or tells a typesetter or a
// proofreader anything about the contract or the invoices. Nothing calls this code.
import error
import json { Json }
import server/http { SignedIn }
import server/private_rows { Private }
import ./bills
import ./books
import ./contracts { Contract }
import ./invoice_lines
import ./invoices
import ./marks
import ./markup { Mark }
import ./paging { Wanted, WantedByNumber }
import ./proofs
import ./releases
import ./rulings
import ./state { Book, gathers_only_its_own, publisher_rank, State }

// Every GET route that reads a book, with its inputs. Add a case for each new one.
pub type Get =
  | books(Wanted)
  | book
  | seats(Wanted)
  | proofs
  | lines(round: Int, wanted: WantedByNumber)
  | marks(round: Int, wanted: Wanted)
  | mark(round: Int, id: Text)
  | overlaps(round: Int)
  | corrections(round: Int, wanted: WantedByNumber)
  | bill
  | invoices(WantedByNumber)
  | invoice(number: Int)
  | invoice_lines(number: Int, wanted: WantedByNumber)

type Outcome = replied(Text) | refused(error.Error)

fn reply_to(state: State, caller: SignedIn<Text>, book: Str, get: Get) -> Text {
  match get {
    :books(wanted) => json.encode(books.page_of_books(state, caller, wanted))
    :book => json.encode(books.book_view(state, caller, book))
    :seats(wanted) => json.encode(books.page_of_seats(state, caller, book, wanted))
    :proofs => json.encode(proofs.all_proofs(state, caller, book))
    :lines(round, wanted) => json.encode(proofs.page_of_lines(state, caller, book, round, wanted))
    :marks(round, wanted) => json.encode(marks.page_of_marks(state, caller, book, round, wanted))
    :mark(round, id) => json.encode(marks.one_mark(state, caller, book, round, id))
    :overlaps(round) => json.encode(rulings.all_overlaps(state, caller, book, round))
    :corrections(round, wanted) =>
      json.encode(releases.page_of_corrections(state, caller, book, round, wanted))
    :bill => json.encode(bills.bill(state, caller, book))
    :invoices(wanted) => json.encode(invoices.page_of_invoices(state, caller, book, wanted))
    :invoice(number) => json.encode(invoices.one_invoice(state, caller, book, number))
    :invoice_lines(number, wanted) =>
      json.encode(invoice_lines.page_of_lines(state, caller, book, number, wanted))
  }
}

fn outcome_of(state: State, caller: SignedIn<Text>, book: Str, get: Get) -> Outcome {
  :replied(reply_to(state, caller, book, get) catch refusal { return :refused(refusal) })
}

// Adding, editing or removing a mark on an open proof makes no difference to the book's typesetter.
// `fails nothing` makes sure that refusals are compared too.
pub fn open_marks_change_no_reply(
  edit state: State,
  caller: SignedIn<Text>,
  book: Str,
  get: Get,
  round: Int,
  id: Str,
  other: Mark?,
) -> ProofOnly<Bool> fails nothing {
  claim result

  // This reads the seat itself, or a mistake in access.stet would change the rule with the code.
  if caller.role >= publisher_rank or state.seats.get((book, caller.id)) != :typesetter {
    return proof_only(true)
  }

  spec reader = private_rows.read_as(book)
  spec is_secret = state.is_sound() and not state.is_released(reader, round)
  spec was = state
  before = outcome_of(state, caller, book, get)
  if other is some(mark) {
    state.marks.put((book, round, id), Private(book, mark))
  } else {
    state.marks.remove((book, round, id))
  }

  after = outcome_of(state, caller, book, get)
  if get is :corrections(asked, _) and asked != round {
    proof gathers_only_its_own(was.marks, state.marks, reader, asked)
  }

  // All of the routes together are too much for one search, so each gets its own.
  prove if is_secret and get is :books(_) { identical(before, after) }
  prove if is_secret and get is :book { identical(before, after) }
  prove if is_secret and get is :seats(_) { identical(before, after) }
  prove if is_secret and get is :proofs { identical(before, after) }
  prove if is_secret and get is :lines(_, _) { identical(before, after) }
  prove if is_secret and get is :marks(_, _) { identical(before, after) }
  prove if is_secret and get is :mark(_, _) { identical(before, after) }
  prove if is_secret and get is :overlaps(_) { identical(before, after) }
  prove if is_secret and get is :corrections(_, _) { identical(before, after) }
  prove if is_secret and get is :bill { identical(before, after) }
  prove if is_secret and get is :invoices(_) { identical(before, after) }
  prove if is_secret and get is :invoice(_) { identical(before, after) }
  prove if is_secret and get is :invoice_lines(_, _) { identical(before, after) }

  proof_only(not is_secret or identical(before, after))
}

// Other terms in the contract make no difference to the book's typesetter or proofreader.
pub fn contract_changes_no_reply(
  edit state: State,
  caller: SignedIn<Text>,
  book: Str,
  get: Get,
  other: Contract,
) -> ProofOnly<Bool> fails nothing {
  claim result

  seat = state.seats.get((book, caller.id))
  if caller.role >= publisher_rank or seat is not some(:typesetter | :proofreader) {
    return proof_only(true)
  }

  stored = state.books.get(book) else return proof_only(true)
  title = (stored.read(private_rows.read_as(book)) else return proof_only(true)).title
  spec was = state
  before = outcome_of(state, caller, book, get)
  state.books.put(book, Private(book, Book { title, contract: other }))
  after = outcome_of(state, caller, book, get)
  prove if get is :books(wanted)
      and books.page_of_books(was, caller, wanted) returns a
      and books.page_of_books(state, caller, wanted) returns b {
    identical(a, b)
  }

  // All of the routes together are too much for one search, so some get their own.
  prove if get is :books(_) { identical(before, after) }
  prove if get is :book { identical(before, after) }
  prove if get is :seats(_) { identical(before, after) }
  prove if get is :proofs { identical(before, after) }
  prove if get is :lines(_, _) { identical(before, after) }
  prove if get is :marks(_, _) { identical(before, after) }
  prove if get is :mark(_, _) { identical(before, after) }
  prove if get is :overlaps(_) { identical(before, after) }
  prove if get is :corrections(_, _) { identical(before, after) }

  proof_only(identical(before, after))
}

// Other invoices, or none, make no difference to the book's typesetter or proofreader. Only whether
// the book is closed is left as it was.
pub fn invoices_change_no_reply(
  edit state: State,
  caller: SignedIn<Text>,
  book: Str,
  get: Get,
  other: State,
) -> ProofOnly<Bool> fails nothing {
  claim result

  seat = state.seats.get((book, caller.id))
  if caller.role >= publisher_rank or seat is not some(:typesetter | :proofreader) {
    return proof_only(true)
  }

  before = outcome_of(state, caller, book, get)
  state.invoices = copy other.invoices
  state.snapshots = copy other.snapshots
  after = outcome_of(state, caller, book, get)

  // All of the routes together are too much for one search, so some get their own.
  prove if get is :books(_) { identical(before, after) }
  prove if get is :book { identical(before, after) }
  prove if get is :seats(_) { identical(before, after) }
  prove if get is :lines(_, _) { identical(before, after) }
  prove if get is :marks(_, _) { identical(before, after) }
  prove if get is :mark(_, _) { identical(before, after) }

  proof_only(identical(before, after))
}

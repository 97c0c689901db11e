// The publisher opens a book under its contract, and says who works on it.
import error
import json { Json }
import server/http { Created, Reply, Request, Response, SignedIn, Staff }
import server/private_rows { Private }
import server/verbs { Verbs }
import ./access
import ./contracts { Contract }
import ./paging { Page, Wanted }
import ./state { Book, database, Name, Role, SeatRole, State }

pub fn add_routes(edit router: http.Router<Text>) {
  router.write("POST /books", open)
  router.read("GET /books", list)
  router.read("GET /books/:book", show)
  router.read("GET /books/:book/people", list_seats)
  router.write("PUT /books/:book/people/:person", give_seat)
  router.write("DELETE /books/:book/people/:person", take_seat_away)
}

data NewBook is Json { title: Name, contract: Contract }

pub data BookView is Json {
  id: Text,
  title: Text,
  your_role: Role,
  contract: Contract?,
  closed: Bool,
}

fn open(caller: Staff<Text>, request: Request, new: NewBook) -> Response {
  database.write(request, caller, (state, tx) => {
    id = tx.new_id()
    state.books.insert(id, Private(id, Book { title: new.title, contract: new.contract }))
    Created(BookView {
      id,
      title: new.title,
      your_role: :publisher,
      contract: new.contract,
      closed: false,
    }).respond()
  })
}

pub fn book_view(state: State, caller: SignedIn<Text>, id: Str) -> BookView {
  claim if succeeds { result.id == id and is_view_of(result, state, caller) }

  viewer = access.viewer_for(state, caller, id)
  cover = access.cover(state, viewer)
  BookView {
    id,
    title: cover.title,
    your_role: viewer.role_in_book(),
    contract: cover.contract,
    closed: state.is_closed(id),
  }
}

fn show(caller: SignedIn<Text>, request: Request, book: Str) -> BookView {
  database.read(request, state => book_view(state, caller, book))
}

fn list(caller: SignedIn<Text>, request: Request, wanted: Wanted) -> Page<BookView> {
  database.read(request, state => page_of_books(state, caller, wanted))
}

pub fn page_of_books(state: State, caller: SignedIn<Text>, wanted: Wanted) -> Page<BookView> {
  claim succeeds
  claim if succeeds {
    every item in result.items { is_view_of(item, state, caller) }
  }

  claim if succeeds {
    result.items.map(item => item.id) == page_of_ids(state, caller, wanted).items
  }

  ids = page_of_ids(state, caller, wanted)
  Page { items: ids.items.map(id => book_view(state, caller, id)), next: ids.next }
}

fn page_of_ids(state: State, caller: SignedIn<Text>, wanted: Wanted) -> Page<Text> {
  if access.sees_every_book(caller) {
    return paging.of(state.books.all().page(wanted.from, wanted.limit, (id, _) => copy id))
  }

  seats = state.seats.all_with_key(it => it.person, caller.id)
  paging.of(seats.page(wanted.from, wanted.limit, ((id, _), _) => copy id))
}

// Whether it has the book's title, the caller's role, and the contract just if they may see that.
spec fn is_view_of(view: BookView, state: State, caller: SignedIn<Text>) -> Bool {
  book = state.books.row(view.id)?.read(private_rows.read_as(view.id)) else return false
  sees_money = view.your_role is :publisher | :author | :editor
  view.title == book.title
    and view.closed == state.is_closed(view.id)
    and state.role_in(view.id, caller.id, caller.role) == view.your_role
    and if sees_money { view.contract == book.contract } else { view.contract is none }
}

pub data SeatView is Json { id: Text, name: Text, role: Role }

fn list_seats(
  caller: SignedIn<Text>,
  request: Request,
  book: Str,
  wanted: Wanted,
) -> Page<SeatView> {
  database.read(request, state => page_of_seats(state, caller, book, wanted))
}

pub fn page_of_seats(
  state: State,
  caller: SignedIn<Text>,
  book: Str,
  wanted: Wanted,
) -> Page<SeatView> {
  seats = state.seats.all().under(access.viewer_for(state, caller, book).book())
  paging.of(seats.page(wanted.from, wanted.limit, ((_, id), role) => {
    person = state.people.get(id) else panic("people are never removed")
    SeatView { id, name: person.name, role }
  }))
}

data NewSeat is Json { role: SeatRole }

// A person has one role in a book, so this replaces any that they had.
fn give_seat(
  caller: Staff<Text>,
  request: Request,
  book: Str,
  person: Str,
  new: NewSeat,
) -> Response {
  database.write(request, caller, (state, tx) => {
    if not state.books.has(book) or not state.people.has(person) { fail error.not_found() }

    // A write that's repeated under its key gets the stored reply, with no new test of the sender's
    // role. That reply could show them what their new role may not see.
    if state.seats.get((book, person)) is some(role) and role != new.role {
      tx.withhold_stored_responses(person)
    }

    state.seats.put((book, person), new.role)
    http.empty(204)
  })
}

fn take_seat_away(caller: Staff<Text>, request: Request, book: Str, person: Str) -> Response {
  database.write(request, caller, (state, tx) => {
    if not state.seats.has((book, person)) { fail error.not_found() }
    state.seats.remove((book, person))
    tx.withhold_stored_responses(person)  // or repeating a write would still show them the book
    http.empty(204)
  })
}

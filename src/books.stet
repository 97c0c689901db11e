// The publisher opens a book under its contract, and says who works on it.
import error
import json { Json }
import server/http { Created, Reply, Request, Response, SignedIn, Staff }
import server/private_rows { Private }
import server/verbs { Verbs }
import ./access
import ./billing { Contract }
import ./paging { Page, Wanted }
import ./state { Book, database, Name, publisher_rank, Role, SeatRole, State }

pub fn add_routes(edit router: http.Router<Text>) {
  router.write("POST /books", open)
  router.read("GET /books", list)
  router.read("GET /books/:book", show)
  router.read("GET /books/:book/people", list_seats)
  router.write("PUT /books/:book/people/:person", give_seat)
  router.write("DELETE /books/:book/people/:person", take_seat_away)
}

data NewBook is Json { title: Name, contract: Contract }
data BookView is Json { id: Text, title: Text, your_role: Role, contract: Contract? }

fn open(caller: Staff<Text>, request: Request, new: NewBook) -> Response {
  database.write(request, caller, (state, tx) => {
    id = tx.new_id()
    state.books.insert(id, Private(id, Book { title: new.title, contract: new.contract }))
    Created(BookView { id, title: new.title, your_role: :publisher, contract: new.contract })
      .respond()
  })
}

fn book_view(state: State, caller: SignedIn<Text>, id: Str) -> BookView {
  viewer = access.viewer_for(state, caller, id)
  cover = access.cover(state, viewer)
  BookView { id, title: cover.title, your_role: viewer.role_in_book(), contract: cover.contract }
}

fn show(caller: SignedIn<Text>, request: Request, book: Str) -> BookView {
  database.read(request, state => book_view(state, caller, book))
}

fn list(caller: SignedIn<Text>, request: Request, wanted: Wanted) -> Page<BookView> {
  database.read(request, state => {
    if access.sees_every_book(caller) {
      books = state.books.all()
      return paging.of(
        books.page(wanted.from, wanted.limit, (id, _) => book_view(state, caller, id))
      )
    }

    seats = state.seats.all_with_key(it => it.person, caller.id)
    paging.of(seats.page(wanted.from, wanted.limit, ((id, _), _) => book_view(state, caller, id)))
  })
}

data SeatView is Json { id: Text, name: Text, role: Role }

fn list_seats(
  caller: SignedIn<Text>,
  request: Request,
  book: Str,
  wanted: Wanted,
) -> Page<SeatView> {
  database.read(request, state => {
    seats = state.seats.all().under(access.viewer_for(state, caller, book).book())
    paging.of(seats.page(wanted.from, wanted.limit, ((_, id), role) => {
      person = state.people.get(id) else panic("people are never removed")
      SeatView { id, name: person.name, role }
    }))
  })
}

data NewSeat is Json { role: SeatRole }

// A person has one role in a book, so this replaces any that they had.
fn give_seat(
  caller: Staff<Text>,
  request: Request,
  book: Str,
  person: Str,
  new: NewSeat,
) -> Response {
  database.write(request, caller, (state, tx) => {
    if not state.books.has(book) or not state.people.has(person) { fail error.not_found() }
    if state.seats.get((book, person)) is some(role) and role != new.role {
      tx.withhold_stored_responses(person)
    }

    state.seats.put((book, person), new.role)
    http.empty(204)
  })
}

fn take_seat_away(caller: Staff<Text>, request: Request, book: Str, person: Str) -> Response {
  database.write(request, caller, (state, tx) => {
    if not state.seats.has((book, person)) { fail error.not_found() }
    state.seats.remove((book, person))
    tx.withhold_stored_responses(person)
    http.empty(204)
  })
}

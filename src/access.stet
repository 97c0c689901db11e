// Who may do what. Handlers look inside a book's rows only through these functions, and don't test
// the caller themselves.

import error
import server/http { SignedIn }
import server/private_rows { Reader }
import ./billing { Contract }
import ./state { Book, publisher_rank, Role, State }

pub type Action = see_money

table may(role: Role, action: Action) -> Bool {
  :publisher or :author or :editor | :see_money => true
  _                                | _          => false
}

// Who is asking, and about which book.
pub check Viewer { reader: Reader, role: Role }

// A book that the caller doesn't work on gets 404, as if it didn't exist.
pub fn viewer_for(state: State, caller: SignedIn<Text>, book: Str) -> Viewer {
  claim succeeds == (state.role_in(book, caller.id, caller.role) is not none)
  claim if succeeds {
    result.reader.owner == book and state.role_in(book, caller.id, caller.role) == result.role
  }

  role = error.found(state.role_in(book, caller.id, caller.role))
  Viewer { reader: private_rows.read_as(book), role }
}

pub fn Viewer.book(self) -> Str { @reader.owner }
pub fn Viewer.role_in_book(self) -> Role { @role }

// The part of a book that everyone who works on it may see, and its contract if they may see that.
pub data Cover { title: Text, contract: Contract? }

pub fn cover(state: State, viewer: Viewer) -> Cover {
  claim if result.contract is not none { viewer.role is not :proofreader | :typesetter }

  stored = state.books.get(viewer.book()) else panic("a viewer's book exists")
  Book { title, contract } = stored.read(viewer.reader) else panic("a book owns its own row")
  Cover { title, contract: if may(viewer.role, :see_money) { contract } else { none } }
}

pub fn sees_every_book(caller: SignedIn<Text>) -> Bool { caller.role >= publisher_rank }

// These tests find every route by themselves, including any that's added later.
import server/access_test { Customer }
import server/request_search
import server/scenarios
import ./scenes { add_mark, open_book, publisher, release, span, with_server }

// A customer is one book, with the people who work on it.
fn set_up_book(name: Str) -> Customer {
  book = open_book(name)
  first = book.upload(["{name} first proof"])
  _ = add_mark(book.author, first, :alteration, span(1, 0, 1, 4), "{name} collected")
  _ = release(book.editor, first)

  proof = book.upload(["{name} line one", "{name} line two"])
  _ = add_mark(book.author, proof, :alteration, span(1, 0, 1, 4), "{name} altered")
  _ = add_mark(book.proofreader, proof, :fix, span(1, 2, 2, 4), "{name} fixed")
  Customer {
    people: [book.editor, book.author, book.proofreader, book.typesetter],
    staff: [publisher()],
    staff_only: ["/people/*", "POST /books", "PUT DELETE /books/:book/people/:person"],
  }
}

test "each route keeps books apart" with scenarios {
  set_time_limit(5m)
  access_test.run(with_server, set_up_book)
}

test "no sequence of requests breaks a rule" (seed: request_search.Seed) with scenarios {
  set_time_limit(5m)
  request_search.run(with_server, seed, set_up_book)
}

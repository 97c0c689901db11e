// These tests find every route by themselves, including any that's added later.
import server/access_test { Customer }
import server/request_search
import server/scenarios
import ./scenes { open_book, publisher, with_server }

// A customer is one book, with the people who work on it.
fn set_up_book(name: Str) -> Customer {
  book = open_book(name)
  _ = book.upload(["{name} line one", "{name} line two"])
  Customer {
    people: [book.editor, book.author, book.proofreader, book.typesetter],
    staff: [publisher()],
    staff_only: ["/people/*", "POST /books", "PUT DELETE /books/:book/people/:person"],
  }
}

test "each route keeps books apart" with scenarios {
  set_time_limit(5m)
  access_test.run(with_server, set_up_book)
}

test "no sequence of requests breaks a rule" (seed: request_search.Seed) with scenarios {
  set_time_limit(5m)
  request_search.run(with_server, seed, set_up_book)
}

// The first five tests find every route by themselves, including any that's added later.
import json
import server/access_test { Customer }
import server/request_search
import server/scenarios { checkpoint, served_routes }
import ./scenes {
  add_mark, hire, mark_body, open_book, publisher, put_lines, reclassify, release, span, TestBook,
  with_server,
}

const round_routes = "/books/:book/proofs/:round"
const editors_routes = "PUT POST {round_routes}/* except {round_routes}/marks"

const publishers_routes: List<Text> = [
  "/people/*",
  "POST /books",
  "PUT DELETE /books/:book/people/:person",
  "POST /books/:book/invoices",
]

// A book with one proof that's been released and invoiced, and one whose marks overlap.
fn busy_book(name: Str) -> TestBook {
  book = open_book(name)
  first = book.upload(["{name} first proof"])
  collected = add_mark(book.author, first, :fix, span(1, 0, 1, 4), "{name} collected")
  _ = reclassify(book.editor, collected, :alteration)
  _ = release(book.editor, first)
  _ = book.invoice()

  // A mark stops working once the text is replaced again. The access test has the typesetter try it
  // first, but only if they've nothing left to do here.
  _ = book.editor.post(
    "{book.path}/proofs",
    json.object().put("lines", ["{name} wrong file"]).finish(),
  )
  proof = "{book.path}/proofs/2"
  _ = put_lines(book.editor, proof, ["{name} line one", "{name} line two"])
  _ = add_mark(book.author, proof, :alteration, span(1, 0, 1, 4), "{name} altered", version: 2)
  _ = add_mark(book.proofreader, proof, :fix, span(1, 2, 2, 0), "{name} fixed", version: 2)
  _ = book.editor.get("{proof}/overlaps")  // Or the access test would only try the first proof's.
  book
}

// A customer is one book, with the people who work on it.
fn set_up_book(name: Str) -> Customer {
  book = busy_book(name)
  Customer {
    people: [book.editor, book.author, book.proofreader, book.typesetter],
    staff: [publisher()],
    staff_only: publishers_routes,
    refused: [
      (book.typesetter, "{round_routes}/* except {round_routes}/lines {round_routes}/corrections"),
      (book.typesetter, "/books/:book/bill"),
      (book.proofreader, "/books/:book/bill"),
      (book.typesetter, "/books/:book/invoices/*"),
      (book.proofreader, "/books/:book/invoices/*"),
      (book.typesetter, "PUT {round_routes}/lines"),
      (book.proofreader, editors_routes),
      (book.author, editors_routes),
    ],
  }
}

test "each route keeps books apart" with scenarios {
  set_time_limit(5m)
  access_test.run(with_server, set_up_book)
}

// An editor and an author who lose their seats, and an editor whose token is revoked.
fn set_up_leavers(name: Str) -> Customer {
  book = busy_book(name)
  (editor, author) =
    (book.seat("{name}-old-editor", :editor), book.seat("{name}-coauthor", :author))
  revoked = book.seat("{name}-revoked", :editor)
  _ = add_mark(
    author.client,
    "{book.path}/proofs/2",
    :fix,
    span(2, 0, 2, 4),
    "{name} left behind",
    version: 2,
  )
  Customer {
    people: [book.editor, book.author, book.proofreader, book.typesetter],
    leavers: [
      (editor.client, publisher().new_request("DELETE", "{book.path}/people/{editor.id}", "")),
      (author.client, publisher().new_request("DELETE", "{book.path}/people/{author.id}", "")),
      (revoked.client, publisher().new_request("DELETE", "/people/{revoked.id}/token", "")),
    ],
  }
}

// This can't be part of the first test. Once there's `staff`, that runs in two halves and tries
// each leaver in both, and it stops in the half for staff's routes, none of which a leaver could
// ever use.
test "no route works for someone who has left" with scenarios {
  set_time_limit(5m)
  access_test.run(
    with_server,
    set_up_leavers,
    publishers_routes.map(routes => access_test.Exception.untested(routes)),
  )
}

test "no sequence of requests breaks a rule" (seed: request_search.Seed) with scenarios {
  set_time_limit(5m)
  request_search.run(with_server, seed, set_up_book)
}

// The method and a path of each route that writes.
fn writes_to(book: TestBook) -> List<(Text, Text)> {
  served_routes().filter(((method, _)) => method != "GET").map(((method, pattern)) => {
    (copy method, pattern.replace("/books/:book", book.path).replace(":round", "1"))
  })
}

// The body isn't JSON, so a route that parsed it would answer 400.
test "no route parses a large body for someone who can't upload a proof" with scenarios {
  with_server(() => {
    book = open_book("moby")
    body = "[".repeat(129 << 10)
    for client in [hire("outsider").client, book.author, book.proofreader] {
      for (method, path) in writes_to(book) {
        expect client.call(method, path, body).status() is 403 | 404 | 413
      }
    }
  })
}

test "the log names the person behind each write" with scenarios {
  with_server(() => {
    book = open_book("moby")
    writer = book.seat("writer", :editor)
    for (method, path) in writes_to(book) {
      since = checkpoint()
      _ = writer.client.call(method, path, "")
      expect since.log_lines().any(line => line.contains(path) and line.contains(writer.id))
    }
  })
}

test "someone who has lost their seat can't reach anything in the book" with scenarios {
  with_server(() => {
    book = open_book("moby")
    proof = book.upload(["Call me"])
    leaver = book.seat("leaver", :author)
    keyed = leaver.client.with_header("idempotency-key", "first")
    path = add_mark(keyed, proof, :fix, span(1, 0, 1, 4))
    expect publisher().delete("{book.path}/people/{leaver.id}").status() == 204

    expect leaver.client.get(path).status() == 404
    for end in ["", "/people", "/proofs", "/bill", "/invoices"] {
      expect leaver.client.get(book.path + end).status() == 404
    }

    for end in ["/lines", "/marks", "/overlaps", "/corrections"] {
      expect leaver.client.get(proof + end).status() == 404
    }

    // A repeated request would otherwise be sent its first reply, with the proof's text in it.
    body = mark_body(:fix, span(1, 0, 1, 4))
    expect keyed.post("{proof}/marks", body).status() == 409
    expect leaver.client.post("{proof}/marks", body).status() == 404
    expect leaver.client.delete(path).status() == 404
  })
}

// The first test reports that it can't try a release in full, since that only works once.
test "another book's people can't see a proof's overlaps, or release it" with scenarios {
  with_server(() => {
    (moby, emma) = (open_book("moby"), open_book("emma"))
    proof = moby.upload(["Call me"])
    for client in [emma.editor, emma.author, emma.proofreader, emma.typesetter] {
      expect client.get("{proof}/overlaps").status() == 404
      expect release(client, proof).status() == 404
    }

    expect release(moby.editor, proof).status() == 200
  })
}

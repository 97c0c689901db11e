// Each `two_worlds` test plays a scene twice, with and without a secret. Those who mustn't know it
// then try every route, including any that's added later, and have to be sent the same bytes both
// times.
import server/scenarios { Reply, anonymous, served_routes }
import server/two_worlds
import ./scenes {
  add_mark, approve, give_seat, hire, publisher, reclassify, reject, release, span, TestBook,
  with_server,
}
import ./state { Role }

with scenarios

const strict_terms = `{"free_lines":0,"price_per_line":12.50}`
const easy_terms = `{"free_lines":100,"price_per_line":0}`

fn sign(contract: Str) -> Reply {
  publisher().post("/books", "\{\"title\":\"Moby\",\"contract\":{contract}}")
}

// It has an author or a proofreader. Every id is tried in every input, and both would be too many.
fn small_book(role: Role = :author) -> TestBook {
  path = "/books/{sign(strict_terms).text_at("id")}"
  maker = give_seat(path, hire(role.name), role)
  TestBook {
    path,
    author: if role is :author { maker } else { anonymous() },
    proofreader: if role is :proofreader { maker } else { anonymous() },
    editor: give_seat(path, hire("editor"), :editor),
    typesetter: give_seat(path, hire("typesetter"), :typesetter),
  }
}

test "a typesetter can't tell that an open proof has an overlap, or an approved mark" {
  set_time_limit(5m)
  two_worlds.run(with_server, worlds => {
    book = small_book()
    _ = release(book.editor, book.upload(["Cal me"]))
    proof = book.upload(["Call me"])
    _ = worlds.secretly(owner: book.author, outsiders: [book.typesetter], () => {
      _ = add_mark(book.author, proof, :fix, span(1, 0, 1, 4))
      approve(book.editor, add_mark(book.author, proof, :alteration, span(1, 2, 1, 6)))
    })
  })
}

test "a typesetter never learns of a rejected mark, even after the release" {
  set_time_limit(5m)
  two_worlds.run(with_server, worlds => {
    book = small_book()
    proof = book.upload(["Call me"])
    _ = worlds.secretly(owner: book.author, outsiders: [book.typesetter], () => {
      reject(book.editor, add_mark(book.author, proof, :alteration, span(1, 0, 1, 4)))
    })

    _ = add_mark(book.author, proof, :fix, span(1, 0, 1, 4))
    expect release(book.editor, proof).status() == 200
  })
}

test "a typesetter can't tell that a proofreader has marked an open proof" {
  set_time_limit(5m)
  two_worlds.run(with_server, worlds => {
    book = small_book(:proofreader)
    proof = book.upload(["Call me"])
    _ = worlds.secretly(owner: book.proofreader, outsiders: [book.typesetter], () => {
      _ = add_mark(book.proofreader, proof, :fix, span(1, 0, 1, 4))
      reject(book.editor, add_mark(book.proofreader, proof, :fix, span(1, 2, 1, 6)))
    })
  })
}

// The alteration goes beyond one contract's allowance, and keeps within the other's.
test "a typesetter or a proofreader can't tell what the contract says" {
  set_time_limit(5m)
  two_worlds.run(with_server, worlds => {
    (proofreader, typesetter) = (hire("proofreader"), hire("typesetter"))
    opened = worlds.secretly_either(
      owner: publisher(),
      outsiders: [proofreader.client, typesetter.client],
      () => sign(strict_terms),
      () => sign(easy_terms),
    )

    path = "/books/{opened.text_at("id")}"
    book = TestBook {
      path,
      author: give_seat(path, hire("author"), :author),
      proofreader: give_seat(path, proofreader, :proofreader),
      editor: give_seat(path, hire("editor"), :editor),
      typesetter: give_seat(path, typesetter, :typesetter),
    }

    first = book.upload(["Call me", "Ishmael."])
    altered = add_mark(book.author, first, :alteration, span(1, 0, 2, 4))
    for client in [book.proofreader, book.typesetter] { _ = reclassify(client, altered, :fix) }
    _ = release(book.editor, first)
    _ = add_mark(book.proofreader, book.upload(["Name me"]), :fix, span(1, 0, 1, 4))
  })
}

test "a typesetter or a proofreader can't tell that an invoice was issued" {
  set_time_limit(5m)
  two_worlds.run(with_server, worlds => {
    book = small_book(:proofreader)
    proof = book.upload(["Call me"])
    _ = add_mark(book.seat("author", :author).client, proof, :alteration, span(1, 0, 1, 4))
    _ = release(book.editor, proof)
    _ = worlds.secretly(
      owner: publisher(),
      outsiders: [book.proofreader, book.typesetter],
      () => book.invoice(),
    )
  })
}

// If this fails for a new route, give it a case of `Get` before you list it here.
test "the proofs of privacy know of every GET about a book" {
  with_server(() => {
    proof = "/books/:book/proofs/:round"
    covered = [
      "/books",
      "/books/:book",
      "/books/:book/people",
      "/books/:book/proofs",
      "{proof}/lines",
      "{proof}/marks",
      "{proof}/marks/:id",
      "{proof}/overlaps",
      "{proof}/corrections",
      "/books/:book/bill",
      "/books/:book/invoices",
      "/books/:book/invoices/:number",
      "/books/:book/invoices/:number/lines",
    ]
    for (method, pattern) in served_routes() {
      if method == "GET" and pattern is not "/people" | "/healthz" { expect covered.has(pattern) }
    }
  })
}

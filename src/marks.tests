import server/scenarios
import ./scenes { add_mark, mark_body, open_book, publisher, span, with_server }

with scenarios

test "a mark shows what it replaces, to everyone but the typesetter" {
  with_server(() => {
    book = open_book("moby")
    proof = book.upload(["Call me", "Ishmeal."])
    path = add_mark(book.proofreader, proof, :fix, span(2, 0, 2, 7), "Ishmael")
    for client in [book.author, book.proofreader, book.editor, publisher()] {
      expect client.get(path).text_at("excerpt") == "Ishmeal"
      expect client.get("{proof}/marks").text_at("items.0.replacement") == "Ishmael"
    }

    expect book.typesetter.get(path).status() == 403
    expect book.typesetter.get("{proof}/marks").status() == 403
    expect book.author.get("{book.path}/proofs/2/marks").status() == 404
  })
}

test "authors and proofreaders mark fixes, and only authors mark alterations" {
  with_server(() => {
    book = open_book("moby")
    path = "{book.upload(["Call me"])}/marks"
    (fix, alteration) =
      (mark_body(:fix, span(1, 0, 1, 4)), mark_body(:alteration, span(1, 0, 1, 4)))
    expect book.author.post(path, fix).status() == 201
    expect book.author.post(path, alteration).status() == 201
    expect book.proofreader.post(path, alteration).status() == 403
    for client in [book.editor, book.typesetter, publisher()] {
      expect client.post(path, fix).status() == 403
    }
  })
}

test "a range that's backward or outside the proof is refused" {
  with_server(() => {
    book = open_book("moby")
    path = "{book.upload(["Call me"])}/marks"
    for range in [
      span(1, 4, 1, 2),
      span(0, 0, 1, 2),
      span(1, -1, 1, 2),
      span(1, 0, 1, 8),
      span(2, 0, 2, 0),
      span(1, 0, Int.max_value(), 0),
    ] {
      expect book.author.post(path, mark_body(:fix, range)).status() == 400
    }
  })
}

test "only its maker can withdraw a mark" {
  with_server(() => {
    book = open_book("moby")
    path = add_mark(book.author, book.upload(["Call me"]), :fix, span(1, 0, 1, 4))
    for client in [book.proofreader, book.editor, book.seat("coauthor", :author).client] {
      expect client.delete(path).status() == 403
    }

    expect book.author.delete(path).status() == 204
    expect book.author.get(path).status() == 404
  })
}

// Each replacement takes 20,000 bytes, so 838 of them fit in 16 MiB.
test "one person can't fill the server with long marks" {
  set_time_limit(120s)
  with_server(() => {
    book = open_book("moby")
    proof = book.upload(["Call me"])
    (range, long) = (span(1, 0, 1, 4), "🐋".repeat(5_000))
    paths = List.filled_by(838, _ => add_mark(book.proofreader, proof, :fix, range, long))

    (path, body) = ("{proof}/marks", mark_body(:fix, range, long))
    expect book.proofreader.post(path, body).status() == 409
    expect book.author.post(path, body).status() == 201

    expect book.proofreader.delete(paths[0]).status() == 204
    expect book.proofreader.post(path, body).status() == 201
  })
}

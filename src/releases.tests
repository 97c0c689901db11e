import tasks
import server/scenarios
import ./scenes {
  add_mark, approve, mark_body, open_book, publisher, reject, release, span, with_server,
}

with scenarios

test "overlapping marks don't reach the typesetter until an editor has ruled on them" {
  with_server(() => {
    book = open_book("moby")
    proof = book.upload(["Call me Ishmeal."])
    altered = add_mark(book.author, proof, :alteration, span(1, 8, 1, 15), "Ahab")
    fixed = add_mark(book.proofreader, proof, :fix, span(1, 12, 1, 14), "ae")
    undisputed = add_mark(book.proofreader, proof, :fix, span(1, 0, 1, 4), "CALL")
    expect release(book.editor, proof).text_at("error") == "overlaps"

    expect approve(book.editor, altered).status() == 200
    expect release(book.editor, proof).text_at("error") == "overlaps"
    expect reject(book.editor, fixed).status() == 200
    expect book.typesetter.get("{proof}/corrections").text_at("error") == "still_open"

    expect release(book.editor, proof).status() == 200
    expect book.author.get(undisputed).text_at("status") == "approved"
    corrections = book.typesetter.get("{proof}/corrections")
    expect corrections.int_at("items.size") == 2
    expect corrections.text_at("items.0.replacement") == "CALL"
    expect corrections.text_at("items.1.excerpt") == "Ishmeal"
    expect book.typesetter.get("{proof}/corrections?from=2").text_at("items.0.replacement")
      == "Ahab"
  })
}

test "only an editor releases a proof, and then its marks are final" {
  with_server(() => {
    book = open_book("moby")
    proof = book.upload(["Call me"])
    path = add_mark(book.author, proof, :fix, span(1, 0, 1, 4))
    for client in [book.author, book.proofreader, book.typesetter, publisher()] {
      expect release(client, proof).status() == 403
    }

    expect release(book.editor, proof).status() == 200
    for refused in [
      book.author.post("{proof}/marks", mark_body(:fix, span(1, 5, 1, 7))),
      book.author.delete(path),
      reject(book.editor, path),
      release(book.editor, proof),
    ] {
      expect refused.text_at("error") == "released"
    }
  })
}

test "a new round can start after a release, with no marks, and the old one can still be read" {
  with_server(() => {
    book = open_book("moby")
    first = book.upload(["Cal me"])
    _ = add_mark(book.author, first, :fix, span(1, 0, 1, 3))
    expect release(book.editor, first).status() == 200

    second = book.upload(["Call me"])
    expect second == "{book.path}/proofs/2"
    expect book.author.get("{second}/marks").int_at("items.size") == 0
    expect book.typesetter.get("{first}/corrections").text_at("items.0.excerpt") == "Cal"
  })
}

test "when a rival mark races a release, only one of them succeeds" {
  with_server(() => {
    book = open_book("moby")
    proof = book.upload(["Call me"])
    _ = add_mark(book.proofreader, proof, :fix, span(1, 0, 1, 4))
    statuses = simulate(only: [], () => tasks.map_index(2, i => {
      if i == 0 { return release(book.editor, proof).status() }
      book.author.post("{proof}/marks", mark_body(:alteration, span(1, 2, 1, 6))).status()
    }))

    expect statuses == [200, 409] or statuses == [409, 201]
  })
}

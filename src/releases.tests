import tasks
import server/scenarios { set_disk_fault, wait }
import ./scenes {
  add_mark, approve, give_seat, id_of, mark_body, open_book, publisher, refusal, reject, release,
  span, with_server,
}

with scenarios

test "overlapping marks don't reach the typesetter until an editor has ruled on them" {
  with_server(() => {
    book = open_book("moby")
    proof = book.upload(["Call me Ishmeal."])
    altered = add_mark(book.author, proof, :alteration, span(1, 8, 1, 15), "Ahab")
    fixed = add_mark(book.proofreader, proof, :fix, span(1, 12, 1, 14), "ae")
    undisputed = add_mark(book.proofreader, proof, :fix, span(1, 0, 1, 4), "CALL")
    expect release(book.editor, proof).text_at("error") == "overlaps"

    expect approve(book.editor, altered).status() == 200
    expect release(book.editor, proof).text_at("error") == "overlaps"
    expect reject(book.editor, fixed).status() == 200
    expect book.typesetter.get("{proof}/corrections").text_at("error") == "still_open"

    expect release(book.editor, proof).status() == 200
    expect book.author.get(undisputed).text_at("status") == "approved"
    corrections = book.typesetter.get("{proof}/corrections")
    expect corrections.int_at("items.size") == 2
    expect corrections.text_at("items.0.replacement") == "CALL"
    expect corrections.text_at("items.1.excerpt") == "Ishmeal"
    expect book.typesetter.get("{proof}/corrections?from=2").text_at("items.0.replacement")
      == "Ahab"
  })
}

test "only an editor releases a proof, and then its marks are final" {
  with_server(() => {
    book = open_book("moby")
    proof = book.upload(["Call me"])
    path = add_mark(book.author, proof, :fix, span(1, 0, 1, 4))
    for client in [book.author, book.proofreader, book.typesetter, publisher()] {
      expect release(client, proof).status() == 403
    }

    expect release(book.editor, proof).status() == 200
    for refused in [
      book.author.post("{proof}/marks", mark_body(:fix, span(1, 5, 1, 7))),
      book.author.delete(path),
      reject(book.editor, path),
      release(book.editor, proof),
    ] {
      expect refused.text_at("error") == "released"
    }
  })
}

test "a new round can start after a release, with no marks, and the old one can still be read" {
  with_server(() => {
    book = open_book("moby")
    first = book.upload(["Cal me"])
    _ = add_mark(book.author, first, :fix, span(1, 0, 1, 3))
    expect release(book.editor, first).status() == 200

    second = book.upload(["Call me"])
    expect second == "{book.path}/proofs/2"
    expect book.author.get("{second}/marks").int_at("items.size") == 0
    expect book.typesetter.get("{first}/corrections").text_at("items.0.excerpt") == "Cal"
  })
}

test "when a rival mark races a release, only one of them succeeds" {
  with_server(() => {
    book = open_book("moby")
    proof = book.upload(["Call me"])
    _ = add_mark(book.proofreader, proof, :fix, span(1, 0, 1, 4))
    statuses = simulate(only: [], () => tasks.map_index(2, i => {
      if i == 0 { return release(book.editor, proof).status() }
      book.author.post("{proof}/marks", mark_body(:alteration, span(1, 2, 1, 6))).status()
    }))

    expect statuses == [200, 409] or statuses == [409, 201]
  })
}

test "a release waits for a ruling on the alteration of an author who has been unseated" {
  with_server(() => {
    book = open_book("moby", price: "2.50", free_lines: 0)
    proof = book.upload(List.filled_by(1_000, i => "Line {i + 1}"))
    wrong = book.seat("wrong person", :author)
    deletion = add_mark(wrong.client, proof, :alteration, span(1, 0, 1_001, 0), "")
    expect publisher().delete("{book.path}/people/{wrong.id}").status() == 204

    refused = release(book.editor, proof)
    expect refusal(refused) == "409 needs_ruling"
    expect refused.text_at("message").contains(id_of(deletion))
    expect refusal(book.typesetter.get("{proof}/corrections")) == "409 still_open"
    expect book.bill().json_at("estimate.amount") == "2500.00"

    expect reject(book.editor, deletion).status() == 200
    expect release(book.editor, proof).status() == 200
    expect book.typesetter.get("{proof}/corrections").int_at("items.size") == 0
    expect book.bill().json_at("amount") == "0.00"
  })
}

test "an author who changes role needs a ruling on their alterations, but not on their fixes" {
  with_server(() => {
    book = open_book("moby", price: "2.50", free_lines: 0)
    proof = book.upload(["Call me Ishmael. Some", "years ago, never mind", "how long precisely"])
    second = book.seat("second author", :author)
    altered = add_mark(second.client, proof, :alteration, span(1, 0, 1, 4))
    _ = add_mark(second.client, proof, :fix, span(2, 0, 2, 5))
    _ = give_seat(book.path, second, :proofreader)
    _ = add_mark(book.author, proof, :alteration, span(3, 0, 3, 3))

    refused = release(book.editor, proof)
    expect refusal(refused) == "409 needs_ruling"
    expect refused.text_at("message").contains(id_of(altered))

    // A refusal for overlaps comes first.
    rival = add_mark(book.proofreader, proof, :fix, span(3, 0, 3, 1))
    expect refusal(release(book.editor, proof)) == "409 overlaps"
    expect book.proofreader.delete(rival).status() == 204

    expect approve(book.editor, altered).status() == 200
    expect release(book.editor, proof).status() == 200
    expect book.typesetter.get("{proof}/corrections").int_at("items.size") == 3
    expect book.bill().json_at("amount") == "5.00"
  })
}

// The removal is still being saved when the release arrives, so only the release's change sees it.
test "a release is refused if an alteration's maker has just lost their seat" {
  with_server(() => {
    book = open_book("moby")
    proof = book.upload(["Call me"])
    leaver = book.seat("leaver", :author)
    _ = add_mark(leaver.client, proof, :alteration, span(1, 0, 1, 4))
    set_disk_fault(:slow(1s))
    replies = tasks.map_index(2, i => {
      if i == 0 { return publisher().delete("{book.path}/people/{leaver.id}") }
      wait(100ms)
      release(book.editor, proof)
    })

    expect replies[0].status() == 204 and refusal(replies[1]) == "409 needs_ruling"
  })
}

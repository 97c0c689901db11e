// Each book's contract allows 2 lines free, and charges 1.50 for each of the rest.
import server/scenarios
import ./scenes {
  add_mark, approve, open_book, publisher, reclassify, reject, release, span, with_server,
}

with scenarios

const five_lines: List<Text> = ["one", "two", "three", "four", "five"]

test "an author pays for each altered line beyond the allowance, once" {
  with_server(() => {
    book = open_book("moby")
    proof = book.upload(five_lines)
    for range in [span(1, 0, 1, 1), span(1, 1, 2, 1), span(2, 3, 2, 3)] {
      _ = approve(book.editor, add_mark(book.author, proof, :alteration, range))
    }

    expect book.bill().int_at("altered_lines") == 2 and book.bill().json_at("amount") == "0.00"

    _ = approve(book.editor, add_mark(book.author, proof, :alteration, span(3, 0, 5, 0), ""))
    expect book.bill().int_at("charged_lines") == 2 and book.bill().json_at("amount") == "3.00"
  })
}

test "fixes, rejected marks and marks that are waiting use none of the allowance" {
  with_server(() => {
    book = open_book("moby")
    proof = book.upload(five_lines)
    _ = approve(book.editor, add_mark(book.author, proof, :fix, span(1, 0, 2, 3)))
    _ = approve(book.editor, add_mark(book.proofreader, proof, :fix, span(3, 0, 3, 5)))
    _ = reject(book.editor, add_mark(book.author, proof, :alteration, span(1, 0, 5, 4)))
    _ = add_mark(book.author, proof, :alteration, span(5, 0, 5, 4))
    expect book.bill().int_at("free_lines_left") == 2

    _ = release(book.editor, proof)
    expect book.bill().int_at("free_lines_left") == 1
  })
}

test "the rounds share one allowance" {
  with_server(() => {
    book = open_book("moby")
    for _ in 0..2 {
      proof = book.upload(five_lines)
      _ = add_mark(book.author, proof, :alteration, span(1, 0, 2, 1))
      _ = release(book.editor, proof)
    }

    expect book.bill().json_at("rounds.1") == `{"round":2,"altered_lines":2}`
    expect book.bill().json_at("amount") == "3.00"
  })
}

test "proofreaders and typesetters can't see the bill" {
  with_server(() => {
    book = open_book("moby")
    for client in [book.author, book.editor, publisher()] {
      expect client.get("{book.path}/bill").json_at("amount") == "0.00"
    }

    for client in [book.proofreader, book.typesetter] {
      expect client.get("{book.path}/bill").status() == 403
    }
  })
}

test "the bill follows an editor's reclassifying, even after a release" {
  with_server(() => {
    book = open_book("moby")
    proof = book.upload(five_lines)
    path = add_mark(book.author, proof, :fix, span(1, 0, 5, 4))
    _ = release(book.editor, proof)

    reclassified = reclassify(book.editor, path, :alteration)
    expect reclassified.text_at("marked_as") == "fix" and reclassified.contains("reclassified_by")
    expect book.bill().json_at("amount") == "4.50"

    expect reclassify(book.author, path, :fix).status() == 403
    expect reclassify(book.editor, path, :fix).status() == 200
    expect book.bill().json_at("amount") == "0.00"
  })
}

test "a proofreader's mark can't be charged to the author" {
  with_server(() => {
    book = open_book("moby")
    path = add_mark(book.proofreader, book.upload(five_lines), :fix, span(1, 0, 5, 4))
    expect reclassify(book.editor, path, :alteration).text_at("error") == "not_by_author"
  })
}

test "the estimate counts pending alterations too, and a line once though they overlap" {
  with_server(() => {
    book = open_book("moby")
    first = book.upload(five_lines)
    _ = add_mark(book.author, first, :alteration, span(1, 0, 1, 1))
    _ = release(book.editor, first)
    expect book.bill().json_at("estimate")
      == `{"altered_lines":1,"free_lines_left":1,"charged_lines":0,"amount":0.00}`

    proof = book.upload(five_lines)
    _ = add_mark(book.author, proof, :alteration, span(1, 0, 4, 0))
    _ = add_mark(book.author, proof, :alteration, span(1, 1, 2, 1))
    _ = add_mark(book.author, proof, :fix, span(4, 0, 4, 1))
    _ = reject(book.editor, add_mark(book.author, proof, :alteration, span(5, 0, 5, 1)))
    expect book.bill().json_at("amount") == "0.00"
    expect book.bill().json_at("estimate")
      == `{"altered_lines":4,"free_lines_left":0,"charged_lines":2,"amount":3.00}`
  })
}

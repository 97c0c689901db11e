import json
import tasks
import server/scenarios { kill, start, wait }
import ./scenes {
  add_mark, approve, id_of, lines_of, mark_body, mark_version, open_book, publisher, put_lines,
  refusal, reject, release, span, TestBook, with_server,
}

with scenarios

const opening: List<Text> = ["Call me Ishmael. Some", "years ago, never mind", "how long precisely"]

test "an editor replaces an open proof's text, as often as they like" {
  with_server(() => {
    book = open_book("moby")
    proof = book.upload(["Wrong", "file"])
    first = put_lines(book.editor, proof, ["Still wrong"])
    expect first.status() == 200 and first.int_at("round") == 1 and first.int_at("line_count") == 1
    expect lines_of(book.editor, proof) == ["Still wrong"]

    for hour in [10, 11] {
      wait(1h)
      reply = put_lines(book.editor, proof, opening)
      expect reply.status() == 200
      expect reply.int_at("round") == 1 and reply.int_at("line_count") == 3
      expect reply.text_at("uploaded_at").starts_with("2027-03-01T{hour}:")
      expect book.author.get("{book.path}/proofs").json_at("items") == "[{reply.body}]"
    }

    for reader in [book.author, book.typesetter] { expect lines_of(reader, proof) == opening }
    kill()
    start([])
    for reader in [book.author, book.typesetter] { expect lines_of(reader, proof) == opening }
    expect mark_version(book.author, proof, 4, span(2, 17, 3, 3)).text_at("excerpt") == "mind\nhow"
  })
}

test "only the book's editor replaces a proof, within an upload's limits" {
  with_server(() => {
    book = open_book("moby")
    proof = book.upload(opening)
    listed = book.author.get("{book.path}/proofs").body
    for client in [publisher(), book.author, book.proofreader, book.typesetter] {
      expect put_lines(client, proof, ["No"]).status() == 403
      expect put_lines(client, proof, []).status() == 403  // So the body wasn't parsed.
    }

    expect put_lines(open_book("emma").editor, proof, ["No"]).status() == 404
    for round in [0, 2] {
      expect put_lines(book.editor, "{book.path}/proofs/{round}", ["No"]).status() == 404
    }

    for lines in [List<Text>(), ["a".repeat(1_001)], ["a\nb"], List.filled(100_001, opening[0])] {
      body = json.object().put("lines", lines).finish()
      reply = book.editor.put("{proof}/lines", body)
      expect reply.status() == 400
      expect reply.body == book.editor.post("{book.path}/proofs", body).body
    }

    expect book.author.get("{book.path}/proofs").body == listed
    expect lines_of(book.author, proof) == opening
  })
}

test "a replaced proof's round goes on as usual, and no other round changes" {
  set_time_limit(120s)
  with_server(() => {
    book = open_book("moby", price: "2.50", free_lines: 1)
    first = book.upload(["Wrong", "file"])
    _ = put_lines(book.editor, first, opening)
    mark = add_mark(book.author, first, :alteration, span(2, 17, 3, 3), version: 2)
    expect book.author.get(mark).text_at("excerpt") == "mind\nhow"
    expect release(book.editor, first).status() == 200
    expect book.invoice().json_at("amount") == "2.50"

    invoice = "{book.path}/invoices/1"
    added = book.author.get("{invoice}/lines")
    expect added.int_at("items.size") == 2
    for i, line in [2, 3] {
      expect added.int_at("items.{i}.round") == 1 and added.int_at("items.{i}.line") == line
      expect added.text_at("items.{i}.text") == opening[line - 1]
      expect added.text_at("items.{i}.change") == "added"
    }

    expect refusal(put_lines(book.editor, first, opening)) == "409 released"

    settled = ["{first}/lines", "{first}/corrections", copy invoice, "{invoice}/lines"]
    before = settled.map(path => book.author.get(path).body)
    second = book.upload(["Second"])
    reply = put_lines(book.editor, second, List.filled_by(100_000, i => "Line {i + 1}"))
    expect reply.status() == 200
    expect reply.int_at("round") == 2 and reply.int_at("line_count") == 100_000
    expect book.author.get("{second}/lines?from=100000").text_at("items.0.text") == "Line 100000"
    expect settled.map(path => book.author.get(path).body) == before

    expect release(book.editor, second).status() == 200 and book.close().status() == 201
    expect refusal(put_lines(book.editor, second, ["No"])) == "409 released"
  })
}

test "a replacement can't change the text under a pending or approved mark" {
  verdict = each("pending", "approved")
  with_server(() => {
    book = open_book("moby")
    proof = book.upload(opening)
    mark = add_mark(book.author, proof, :alteration, span(2, 17, 3, 3))
    if verdict == "approved" { _ = approve(book.editor, mark) }

    shifted = put_lines(book.editor, proof, ["Loomings", opening[0], opening[1], opening[2]])
    expect refusal(shifted) == "409 marked" and shifted.text_at("message").contains(" 2:17 ")
    expect refusal(put_lines(book.editor, proof, ["Short"])) == "409 marked"
    expect lines_of(book.author, proof) == opening
    expect put_lines(book.editor, proof, opening).status() == 200

    if verdict == "pending" {
      expect book.author.delete(mark).status() == 204
    } else {
      expect reject(book.editor, mark).status() == 200
    }

    expect put_lines(book.editor, proof, ["Short"]).status() == 200
    expect book.author.get(mark).status() == 404
  })
}

test "a mark holds all of its text, and not just its excerpt" {
  with_server(() => {
    book = open_book("moby")
    proof = book.upload(["a".repeat(300), "whale"])
    _ = add_mark(book.proofreader, proof, :fix, span(1, 0, 3, 0))
    expect refusal(put_lines(book.editor, proof, ["a".repeat(300), "whole"])) == "409 marked"
  })
}

test "the lines around marks can be replaced, even while they overlap" {
  with_server(() => {
    book = open_book("moby")
    proof = book.upload([opening[0], "Wrong"])
    _ = approve(book.editor, add_mark(book.author, proof, :alteration, span(1, 0, 1, 4)))
    _ = add_mark(book.proofreader, proof, :fix, span(1, 2, 1, 8))
    about_marks = ["{proof}/marks", "{proof}/overlaps", "{book.path}/bill"]
    before = about_marks.map(path => book.author.get(path).body)

    expect put_lines(book.editor, proof, opening).status() == 200
    expect lines_of(book.author, proof) == opening
    expect about_marks.map(path => book.author.get(path).body) == before
    expect refusal(release(book.editor, proof)) == "409 overlaps"
  })
}

const heading = "CHAPTER 1. Loomings."

test "a replacement can't move an insertion to other words" {
  with_server(() => {
    book = open_book("moby", price: "2.50", free_lines: 0)
    proof = book.upload([opening[0]])
    insertion = span(1, 15, 1, 15)
    _ = approve(book.editor, add_mark(book.author, proof, :alteration, insertion, " Jones"))
    expect refusal(put_lines(book.editor, proof, [heading, opening[0]])) == "409 marked"
    expect put_lines(book.editor, proof, [opening[0], opening[1]]).int_at("version") == 2

    expect release(book.editor, proof).status() == 200
    corrections = book.typesetter.get("{proof}/corrections")
    expect corrections.int_at("items.size") == 1
    expect corrections.json_at("items.0.range") == json.encode(insertion)
    expect book.invoice().json_at("amount") == "2.50"
    billed = book.author.get("{book.path}/invoices/1/lines")
    expect billed.int_at("items.size") == 1 and billed.int_at("items.0.line") == 1
    expect billed.text_at("items.0.text") == opening[0]
  })
}

test "a short mark holds its line's number and all of its text" {
  with_server(() => {
    book = open_book("moby", price: "2.50", free_lines: 0)
    proof = book.upload([opening[0], opening[2]])
    _ = add_mark(book.author, proof, :alteration, span(1, 6, 1, 7))
    _ = add_mark(book.author, proof, :alteration, span(2, 4, 2, 4), "very ")
    marks = book.author.get("{proof}/marks").body
    expect refusal(put_lines(book.editor, proof, ["The Deep Sea", opening[2]])) == "409 marked"
    expect refusal(put_lines(book.editor, proof, opening)) == "409 marked"
    expect refusal(put_lines(book.editor, proof, [opening[0]])) == "409 marked"
    expect_version(book, 1)

    expect put_lines(book.editor, proof, [opening[0], opening[2], opening[1]]).status() == 200
    expect book.author.get("{proof}/marks").body == marks
  })
}

test "a mark holds the lines that the bill counts, and not the one whose start it ends at" {
  with_server(() => {
    book = open_book("moby", price: "2.50", free_lines: 0)
    proof = book.upload(opening)
    _ = add_mark(book.author, proof, :alteration, span(1, 17, 3, 0))
    expect refusal(put_lines(book.editor, proof, ["Call me Ishmael! Some", opening[1], opening[2]]))
      == "409 marked"
    expect put_lines(book.editor, proof, [opening[0], opening[1], "Other"]).status() == 200
    expect put_lines(book.editor, proof, [opening[0], opening[1]]).int_at("version") == 3
  })
}

// Wherever the first proof or a page of its lines is shown, even an empty page.
fn expect_version(book: TestBook, version: Int) {
  expect book.author.get("{book.path}/proofs").int_at("items.0.version") == version
  for from in [1, 2, 9] {
    expect book.author.get("{book.path}/proofs/1/lines?from={from}").int_at("version") == version
  }
}

test "a mark is refused unless it names the proof's version" {
  with_server(() => {
    book = open_book("moby", price: "2.50", free_lines: 0)
    proof = "{book.path}/proofs/1"
    lines: List<Text> = [heading, opening[0], opening[1]]
    body = json.object().put("lines", [opening[0], opening[1]]).finish()
    uploaded = book.typesetter.post("{book.path}/proofs", body)
    (listed, first_page) = (book.author.get("{book.path}/proofs"), book.author.get("{proof}/lines"))
    replaced = put_lines(book.editor, proof, lines)

    unversioned = mark_body(:alteration, span(2, 0, 2, 5))
    expect refusal(book.author.post("{proof}/marks", unversioned)) == "409 replaced"
    for version in [1, 3, 0, -1] {
      expect refusal(mark_version(book.author, proof, version, span(2, 0, 2, 5))) == "409 replaced"
    }

    expect book.author.get("{proof}/marks").int_at("items.size") == 0
    expect uploaded.int_at("version") == 1 and first_page.int_at("version") == 1
    expect listed.int_at("items.0.version") == 1 and replaced.int_at("version") == 2
    expect_version(book, 2)

    expect refusal(mark_version(book.author, proof, 1, span(9, 0, 9, 1))) == "409 replaced"
    expect mark_version(book.author, proof, 2, span(9, 0, 9, 1)).status() == 400
    marked = mark_version(book.author, proof, 2, span(3, 0, 3, 5))
    expect marked.status() == 201 and marked.text_at("excerpt") == "years"

    expect put_lines(book.editor, proof, lines).int_at("version") == 3
    kill()
    start([])
    expect_version(book, 3)

    expect release(book.editor, proof).int_at("version") == 3
    expect refusal(mark_version(book.author, proof, 1, span(2, 0, 2, 5))) == "409 released"
    expect book.typesetter.post("{book.path}/proofs", body).int_at("version") == 1
    expect book.author.post("{book.path}/proofs/2/marks", unversioned).status() == 201
  })
}

test "a replacement removes just the rejected marks whose lines it changes" {
  with_server(() => {
    book = open_book("moby", price: "2.50", free_lines: 0)
    proof = book.upload(["Wrong", "file", "End"])
    wrong = add_mark(book.proofreader, proof, :fix, span(1, 0, 1, 5))
    file = add_mark(book.proofreader, proof, :fix, span(2, 0, 2, 4))
    end = add_mark(book.proofreader, proof, :fix, span(3, 0, 3, 3))
    for mark in [wrong, end] { expect reject(book.editor, mark).status() == 200 }

    lines: List<Text> = [opening[0], opening[1], "End"]
    refused = put_lines(book.editor, proof, lines)
    expect refusal(refused) == "409 marked"
    expect book.editor.get("{proof}/marks").int_at("items.size") == 3

    expect reject(book.editor, file).status() == 200
    expect put_lines(book.editor, proof, lines).status() == 200
    expect refused.text_at("message").contains(" 2:0 ")  // That's the mark which was pending.
    for mark in [wrong, file] { expect book.editor.get(mark).status() == 404 }
    kill()
    start([])
    for mark in [wrong, file] { expect book.editor.get(mark).status() == 404 }

    left = book.editor.get("{proof}/marks")
    expect left.int_at("items.size") == 1 and left.text_at("items.0.id") == id_of(end)
    expect left.text_at("items.0.status") == "rejected" and left.text_at("items.0.excerpt") == "End"

    expect approve(book.editor, end).status() == 200 and release(book.editor, proof).status() == 200
    corrections = book.typesetter.get("{proof}/corrections")
    expect corrections.int_at("items.size") == 1 and corrections.text_at("items.0.id") == id_of(end)
  })
}

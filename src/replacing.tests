import json
import tasks
import server/scenarios { kill, start, wait }
import ./markup { Kind }
import ./scenes {
  add_mark, approve, id_of, lines_of, mark_body, open_book, post_alteration, publisher, put_lines,
  refusal, reject, release, Span, span, TestBook, with_server,
}

with scenarios

const heading = "CHAPTER 1. Loomings."
const call_me = "Call me Ishmael. Some"
const years_ago = "years ago, never mind"
const how_long = "how long precisely"
const opening: List<Text> = [call_me, years_ago, how_long]

// Wherever the first proof or a page of its lines is shown, even an empty page.
fn expect_version(book: TestBook, version: Int) {
  expect book.author.get("{book.path}/proofs").int_at("items.0.version") == version
  for from in [1, 2, 9] {
    expect book.author.get("{book.path}/proofs/1/lines?from={from}").int_at("version") == version
  }
}

test "an editor replaces an open proof's text, as often as they like" {
  with_server(() => {
    book = open_book("moby")
    proof = book.upload(["Wrong", "file"])
    first = put_lines(book.editor, proof, ["Still wrong"])
    expect first.status() == 200 and first.int_at("round") == 1 and first.int_at("line_count") == 1
    expect lines_of(book.editor, proof) == ["Still wrong"]

    for hour in [10, 11] {
      wait(1h)
      reply = put_lines(book.editor, proof, opening)
      expect reply.status() == 200
      expect reply.int_at("round") == 1 and reply.int_at("line_count") == 3
      expect reply.text_at("uploaded_at").starts_with("2027-03-01T{hour}:")
      expect book.author.get("{book.path}/proofs").json_at("items") == "[{reply.body}]"
    }

    for reader in [book.author, book.typesetter] { expect lines_of(reader, proof) == opening }
    kill()
    start([])
    for reader in [book.author, book.typesetter] { expect lines_of(reader, proof) == opening }
    expect post_alteration(book.author, proof, 4, span(2, 17, 3, 3)).text_at("excerpt")
      == "mind\nhow"
  })
}

test "only the book's editor replaces a proof, within an upload's limits" {
  with_server(() => {
    book = open_book("moby")
    proof = book.upload(opening)
    listed = book.author.get("{book.path}/proofs").body
    for client in [publisher(), book.author, book.proofreader, book.typesetter] {
      expect put_lines(client, proof, ["No"]).status() == 403
      expect put_lines(client, proof, []).status() == 403  // So the body wasn't parsed.
    }

    expect put_lines(open_book("emma").editor, proof, ["No"]).status() == 404
    for round in [0, 2] {
      expect put_lines(book.editor, "{book.path}/proofs/{round}", ["No"]).status() == 404
    }

    for lines in [List<Text>(), ["a".repeat(1_001)], ["a\nb"], List.filled(100_001, copy call_me)] {
      body = json.object().put("lines", lines).finish()
      reply = book.editor.put("{proof}/lines", body)
      expect reply.status() == 400
      expect reply.body == book.editor.post("{book.path}/proofs", body).body
    }

    expect book.author.get("{book.path}/proofs").body == listed
    expect lines_of(book.author, proof) == opening
  })
}

test "a replaced proof's round goes on as usual, and no other round changes" {
  set_time_limit(120s)
  with_server(() => {
    book = open_book("moby", price: "2.50", free_lines: 1)
    first = book.upload(["Wrong", "file"])
    _ = put_lines(book.editor, first, opening)
    mark = add_mark(book.author, first, :alteration, span(2, 17, 3, 3), version: 2)
    expect book.author.get(mark).text_at("excerpt") == "mind\nhow"
    expect release(book.editor, first).status() == 200
    expect book.invoice().json_at("amount") == "2.50"

    invoice = "{book.path}/invoices/1"
    added = book.author.get("{invoice}/lines")
    expect added.int_at("items.size") == 2
    for i, line in [2, 3] {
      expect added.int_at("items.{i}.round") == 1 and added.int_at("items.{i}.line") == line
      expect added.text_at("items.{i}.text") == opening[line - 1]
      expect added.text_at("items.{i}.change") == "added"
    }

    expect refusal(put_lines(book.editor, first, opening)) == "409 released"

    settled = ["{first}/lines", "{first}/corrections", copy invoice, "{invoice}/lines"]
    before = settled.map(path => book.author.get(path).body)
    second = book.upload(["Second"])
    reply = put_lines(book.editor, second, List.filled_by(100_000, i => "Line {i + 1}"))
    expect reply.status() == 200
    expect reply.int_at("round") == 2 and reply.int_at("line_count") == 100_000
    expect book.author.get("{second}/lines?from=100000").text_at("items.0.text") == "Line 100000"
    expect settled.map(path => book.author.get(path).body) == before

    expect release(book.editor, second).status() == 200 and book.close().status() == 201
    expect refusal(put_lines(book.editor, second, ["No"])) == "409 released"
  })
}

// A proof and its marks, with new texts that would disturb one of them and others that wouldn't.
data MarkedProof {
  lines: List<Text>,
  marks: List<Span>,
  refused: List<List<Text>>,
  accepted: List<List<Text>>,
}

fn marked_proofs() -> List<MarkedProof> {
  long_line = "a".repeat(300)
  [
    // Its lines can't be moved down, or dropped.
    MarkedProof {
      lines: opening,
      marks: [span(2, 17, 3, 3)],
      refused: [["Loomings", call_me, years_ago, how_long], ["Short"]],
      accepted: [opening],
    },

    // The change is past the end of its excerpt.
    MarkedProof {
      lines: [long_line, "whale"],
      marks: [span(1, 0, 3, 0)],
      refused: [[long_line, "whole"]],
      accepted: [],
    },

    // An insertion has no characters of its own, and still can't be moved to other words.
    MarkedProof {
      lines: [call_me],
      marks: [span(1, 15, 1, 15)],
      refused: [[heading, call_me]],
      accepted: [[call_me, years_ago]],
    },

    // Nor can a short mark, though "The Deep Sea" has the same letter in its place.
    MarkedProof {
      lines: [call_me, how_long],
      marks: [span(1, 6, 1, 7), span(2, 4, 2, 4)],
      refused: [["The Deep Sea", how_long], opening, [call_me]],
      accepted: [[call_me, how_long, years_ago]],
    },

    // As on the bill, it has all of line 1, and none of the line whose start it ends at.
    MarkedProof {
      lines: opening,
      marks: [span(1, 17, 3, 0)],
      refused: [["Call me Ishmael! Some", years_ago, how_long]],
      accepted: [[call_me, years_ago, "Other"], [call_me, years_ago]],
    },
  ]
}

test "a pending or approved mark keeps the number and the whole text of each line that it touches" {
  (case, kind, is_approved) = (each(marked_proofs()), each(Kind.all), each(false, true))
  with_server(() => {
    book = open_book("moby")
    proof = book.upload(case.lines)
    maker = if kind is :fix { book.proofreader } else { book.author }
    for range in case.marks {
      mark = add_mark(maker, proof, kind, range)
      if is_approved { expect approve(book.editor, mark).status() == 200 }
    }

    marks = book.author.get("{proof}/marks").body
    for lines in case.refused {
      expect refusal(put_lines(book.editor, proof, lines)) == "409 marked"
    }

    expect lines_of(book.author, proof) == case.lines
    expect_version(book, 1)

    for i, lines in case.accepted {
      reply = put_lines(book.editor, proof, lines)
      expect reply.status() == 200 and reply.int_at("version") == 2 + i
    }

    expect book.author.get("{proof}/marks").body == marks
  })
}

test "a refusal says where the mark is, and withdrawing or rejecting that clears the way" {
  is_approved = each(false, true)
  with_server(() => {
    book = open_book("moby")
    proof = book.upload(opening)
    mark = add_mark(book.author, proof, :alteration, span(2, 17, 3, 3))
    if is_approved { _ = approve(book.editor, mark) }
    refused = put_lines(book.editor, proof, ["Loomings", call_me, years_ago, how_long])
    expect refusal(refused) == "409 marked" and refused.text_at("message").contains(" 2:17 ")
    expect put_lines(book.editor, proof, opening).status() == 200

    if is_approved {
      expect reject(book.editor, mark).status() == 200
    } else {
      expect book.author.delete(mark).status() == 204
    }

    expect put_lines(book.editor, proof, ["Short"]).status() == 200
    expect book.author.get(mark).status() == 404
  })
}

test "a mark that outlasts a replacement is collected and invoiced where it was made" {
  with_server(() => {
    book = open_book("moby", price: "2.50", free_lines: 0)
    proof = book.upload([call_me])
    insertion = span(1, 15, 1, 15)
    _ = approve(book.editor, add_mark(book.author, proof, :alteration, insertion, " Jones"))
    expect put_lines(book.editor, proof, [call_me, years_ago]).int_at("version") == 2

    expect release(book.editor, proof).status() == 200
    corrections = book.typesetter.get("{proof}/corrections")
    expect corrections.int_at("items.size") == 1
    expect corrections.json_at("items.0.range") == json.encode(insertion)
    expect book.invoice().json_at("amount") == "2.50"
    billed = book.author.get("{book.path}/invoices/1/lines")
    expect billed.int_at("items.size") == 1 and billed.int_at("items.0.line") == 1
    expect billed.text_at("items.0.text") == call_me
  })
}

test "the lines around marks can be replaced, even while they overlap" {
  with_server(() => {
    book = open_book("moby")
    proof = book.upload([call_me, "Wrong"])
    _ = approve(book.editor, add_mark(book.author, proof, :alteration, span(1, 0, 1, 4)))
    _ = add_mark(book.proofreader, proof, :fix, span(1, 2, 1, 8))
    about_marks = ["{proof}/marks", "{proof}/overlaps", "{book.path}/bill"]
    before = about_marks.map(path => book.author.get(path).body)

    expect put_lines(book.editor, proof, opening).status() == 200
    expect lines_of(book.author, proof) == opening
    expect about_marks.map(path => book.author.get(path).body) == before
    expect refusal(release(book.editor, proof)) == "409 overlaps"
  })
}

test "a proof starts at version 1, and each replacement makes the next" {
  with_server(() => {
    book = open_book("moby")
    (proofs, proof) = ("{book.path}/proofs", "{book.path}/proofs/1")
    body = json.object().put("lines", [call_me, years_ago]).finish()
    expect book.typesetter.post(proofs, body).int_at("version") == 1
    expect_version(book, 1)

    lines: List<Text> = [heading, call_me, years_ago]
    expect put_lines(book.editor, proof, lines).int_at("version") == 2
    expect_version(book, 2)

    expect put_lines(book.editor, proof, lines).int_at("version") == 3
    kill()
    start([])
    expect_version(book, 3)

    expect release(book.editor, proof).int_at("version") == 3
    expect book.typesetter.post(proofs, body).int_at("version") == 1
  })
}

test "a mark is refused unless it names the proof's version" {
  with_server(() => {
    book = open_book("moby")
    proof = book.upload([call_me, years_ago])
    lines: List<Text> = [heading, call_me, years_ago]
    expect put_lines(book.editor, proof, lines).int_at("version") == 2

    unversioned = mark_body(:alteration, span(2, 0, 2, 5))
    expect refusal(book.author.post("{proof}/marks", unversioned)) == "409 replaced"
    for version in [1, 3, 0, -1] {
      reply = post_alteration(book.author, proof, version, span(2, 0, 2, 5))
      expect refusal(reply) == "409 replaced"
    }

    expect book.author.get("{proof}/marks").int_at("items.size") == 0

    // The version is looked at before the range.
    expect refusal(post_alteration(book.author, proof, 1, span(9, 0, 9, 1))) == "409 replaced"
    expect post_alteration(book.author, proof, 2, span(9, 0, 9, 1)).status() == 400
    marked = post_alteration(book.author, proof, 2, span(3, 0, 3, 5))
    expect marked.status() == 201 and marked.text_at("excerpt") == "years"

    // A release is looked at before either, and the next round starts again from 1.
    expect put_lines(book.editor, proof, lines).int_at("version") == 3
    expect release(book.editor, proof).status() == 200
    expect refusal(post_alteration(book.author, proof, 1, span(2, 0, 2, 5))) == "409 released"
    next = book.upload([call_me, years_ago])
    expect book.author.post("{next}/marks", unversioned).status() == 201
  })
}

test "a replacement removes just the rejected marks whose lines it changes" {
  with_server(() => {
    book = open_book("moby", price: "2.50", free_lines: 0)
    proof = book.upload(["Wrong", "file", "End"])
    wrong = add_mark(book.proofreader, proof, :fix, span(1, 0, 1, 5))
    file = add_mark(book.proofreader, proof, :fix, span(2, 0, 2, 4))
    end = add_mark(book.proofreader, proof, :fix, span(3, 0, 3, 3))
    for mark in [wrong, end] { expect reject(book.editor, mark).status() == 200 }

    lines: List<Text> = [call_me, years_ago, "End"]
    refused = put_lines(book.editor, proof, lines)
    expect refusal(refused) == "409 marked"
    expect refused.text_at("message").contains(" 2:0 ")  // That's the mark which is pending.
    expect book.editor.get("{proof}/marks").int_at("items.size") == 3

    expect reject(book.editor, file).status() == 200
    expect put_lines(book.editor, proof, lines).status() == 200
    for mark in [wrong, file] { expect book.editor.get(mark).status() == 404 }
    kill()
    start([])
    for mark in [wrong, file] { expect book.editor.get(mark).status() == 404 }

    left = book.editor.get("{proof}/marks")
    expect left.int_at("items.size") == 1 and left.text_at("items.0.id") == id_of(end)
    expect left.text_at("items.0.status") == "rejected" and left.text_at("items.0.excerpt") == "End"

    expect approve(book.editor, end).status() == 200 and release(book.editor, proof).status() == 200
    corrections = book.typesetter.get("{proof}/corrections")
    expect corrections.int_at("items.size") == 1 and corrections.text_at("items.0.id") == id_of(end)
  })
}

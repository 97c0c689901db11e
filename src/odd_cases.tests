// Odd cases that each cross several features. Each book has no free lines, and charges 2.50 a line.
import json
import server/scenarios
import ./scenes {
  add_mark, approve, give_seat, id_of, lines_of, mark_body, open_book, publisher, put_lines,
  reclassify, refusal, release, span, TestBook, with_server,
}

with scenarios

const heading = "CHAPTER 1. Loomings."
const call_me = "Call me Ishmael. Some"
const years_ago = "years ago, never mind"
const how_long = "how long precisely"

fn new_book() -> TestBook { open_book("moby", price: "2.50", free_lines: 0) }

test "an author who is seated again needs no ruling, even without a token" {
  with_server(() => {
    book = new_book()
    (proof, second) = (book.upload([call_me]), book.seat("second author", :author))
    _ = add_mark(second.client, proof, :alteration, span(1, 0, 1, 4))
    expect publisher().delete("{book.path}/people/{second.id}").status() == 204
    expect refusal(release(book.editor, proof)) == "409 needs_ruling"

    _ = give_seat(book.path, second, :author)
    expect publisher().delete("/people/{second.id}/token").status() == 204
    expect release(book.editor, proof).status() == 200
    expect book.bill().json_at("amount") == "2.50"
  })
}

test "a former author's mark holds up the release only while it's an alteration" {
  with_server(() => {
    book = new_book()
    (proof, second) = (book.upload([call_me]), book.seat("second author", :author))
    mark = add_mark(second.client, proof, :fix, span(1, 0, 1, 4))
    expect publisher().delete("{book.path}/people/{second.id}").status() == 204
    unchanged = reclassify(book.editor, mark, :fix)
    expect unchanged.status() == 200 and not unchanged.contains("reclassified_by")

    expect reclassify(book.editor, mark, :alteration).status() == 200
    expect refusal(release(book.editor, proof)) == "409 needs_ruling"

    expect reclassify(book.editor, mark, :fix).status() == 200
    expect release(book.editor, proof).status() == 200
    expect book.bill().json_at("amount") == "0.00"

    expect reclassify(book.editor, mark, :alteration).status() == 200
    expect book.bill().json_at("amount") == "2.50"
  })
}

test "a replacement can't tell a mark's line from another just like it" {
  with_server(() => {
    book = new_book()
    proof = book.upload([call_me, call_me])
    mark = add_mark(book.author, proof, :alteration, span(2, 0, 2, 4))
    shifted = put_lines(book.editor, proof, [heading, call_me, call_me])
    expect shifted.status() == 200 and shifted.int_at("version") == 2
    expect refusal(put_lines(book.editor, proof, [heading, heading, call_me, call_me]))
      == "409 marked"

    kept = book.author.get(mark)
    expect kept.json_at("range") == json.encode(span(2, 0, 2, 4))
    expect kept.text_at("excerpt") == "Call"
  })
}

test "a mark or a replacement that's repeated after a newer text gets its first reply" {
  with_server(() => {
    book = new_book()
    (proof, body) = (book.upload([call_me]), mark_body(:alteration, span(1, 0, 1, 4)))
    keyed_author = book.author.with_header("idempotency-key", "K")
    keyed_editor = book.editor.with_header("idempotency-key", "L")
    marked = keyed_author.post("{proof}/marks", body)
    expect marked.status() == 201
    replaced = put_lines(keyed_editor, proof, [call_me, years_ago])
    expect replaced.int_at("version") == 2
    expect put_lines(book.editor, proof, [call_me, how_long]).status() == 200

    marked_again = keyed_author.post("{proof}/marks", body)
    expect marked_again.status() == 201 and marked_again.body == marked.body
    replaced_again = put_lines(keyed_editor, proof, [call_me, years_ago])
    expect replaced_again.status() == 200 and replaced_again.body == replaced.body

    expect book.author.get("{proof}/marks").int_at("items.size") == 1
    expect lines_of(book.author, proof) == [call_me, how_long]
    expect book.author.get("{proof}/lines").int_at("version") == 3
  })
}

test "insertions at both ends of a mark are collected and invoiced in the order of the text" {
  with_server(() => {
    book = new_book()
    proof = book.upload([call_me])
    x = add_mark(book.author, proof, :alteration, span(1, 7, 1, 7), "X")
    y = add_mark(book.author, proof, :alteration, span(1, 5, 1, 7), "Y")
    z = add_mark(book.author, proof, :alteration, span(1, 5, 1, 5), "Z")
    expect book.editor.get("{proof}/overlaps").int_at("items.size") == 0
    expect release(book.editor, proof).status() == 200

    corrections = book.typesetter.get("{proof}/corrections")
    expect corrections.int_at("items.size") == 3
    for i, replacement in ["Z", "Y", "X"] {
      expect corrections.text_at("items.{i}.replacement") == replacement
    }

    invoice = book.invoice()
    expect invoice.int_at("number") == 1 and invoice.json_at("amount") == "2.50"
    billed = book.author.get("{book.path}/invoices/1/lines")
    expect billed.int_at("items.size") == 1
    expect billed.json_at("items.0.marks") == json.encode([id_of(z), id_of(y), id_of(x)])
  })
}

test "a mark that only has a note is billed, until its maker is made editor and calls it a fix" {
  with_server(() => {
    book = new_book()
    (proof, author) = (book.upload([call_me]), book.seat("promoted author", :author))
    body = json.object()
      .put("kind", "alteration")
      .put("range", span(1, 8, 1, 15))
      .put("replacement", "Ishmael")
      .put("note", "italics")
      .finish()
    mark = "{proof}/marks/{author.client.post("{proof}/marks", body).text_at("id")}"
    expect release(book.editor, proof).status() == 200

    corrections = book.typesetter.get("{proof}/corrections")
    expect corrections.int_at("items.size") == 1
    expect corrections.text_at("items.0.excerpt") == "Ishmael"
    expect corrections.text_at("items.0.replacement") == "Ishmael"
    expect corrections.text_at("items.0.note") == "italics"
    invoice = book.invoice()
    expect invoice.int_at("number") == 1 and invoice.json_at("amount") == "2.50"

    as_editor = give_seat(book.path, author, :editor)
    expect reclassify(as_editor, mark, :fix).text_at("reclassified_by") == author.id
    credit = book.invoice()
    expect credit.int_at("number") == 2 and credit.json_at("amount") == "-2.50"
  })
}

test "offsets and excerpts count characters, and a new ruling drops the old one's note" {
  with_server(() => {
    book = new_book()
    proof = book.upload(["🐋".repeat(250)])
    too_long = book.author.post("{proof}/marks", mark_body(:alteration, span(1, 10, 1, 251)))
    expect refusal(too_long) == "400 outside_proof"
    marked = book.author.post("{proof}/marks", mark_body(:alteration, span(1, 10, 1, 250)))
    expect marked.status() == 201

    mark = "{proof}/marks/{marked.text_at("id")}"
    rejected = book.editor.put("{mark}/ruling", `{"verdict":"rejected","note":"stet"}`)
    expect rejected.text_at("ruling.note") == "stet"
    expect approve(book.editor, mark).text_at("ruling.note") == ""

    excerpt = "🐋".repeat(200)
    expect book.author.get(mark).text_at("excerpt") == excerpt
    expect release(book.editor, proof).status() == 200
    expect book.typesetter.get("{proof}/corrections").text_at("items.0.excerpt") == excerpt
  })
}

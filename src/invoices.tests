// Most of these follow one book, which has 2 free lines and charges 2.50 for each of the rest.
import server/scenarios { kill, start }
import ./scenes {
  add_mark, approve, hire, open_book, publisher, reclassify, refusal, reject, release, span,
  TestBook, with_server,
}

with scenarios

const six_lines: List<Text> = ["Line 1", "Line 2", "Line 3", "Line 4", "Line 5", "Line 6"]

// The book, and the paths of its first proof and that proof's marks. Each mark's replacement is its
// name.
data Account { book: TestBook, proof: Text, a: Text, b: Text, c: Text, d: Text, e: Text }

fn marked_up() -> Account {
  book = open_book("moby", price: "2.50")
  proof = book.upload(six_lines)
  a = add_mark(book.author, proof, :alteration, span(1, 0, 3, 0), "A")
  c = add_mark(book.author, proof, :alteration, span(3, 3, 4, 1), "C")
  b = add_mark(book.author, proof, :alteration, span(3, 0, 3, 2), "B")
  d = add_mark(book.author, proof, :alteration, span(4, 0, 6, 1), "D")
  e = add_mark(book.author, proof, :fix, span(5, 0, 5, 1), "E")
  Account { book, proof, a, b, c, d, e }
}

fn released() -> Account {
  account = marked_up()
  _ = reject(account.book.editor, account.d)
  _ = approve(account.book.editor, account.a)
  _ = release(account.book.editor, account.proof)
  account
}

fn figures(invoice: scenarios.Reply) -> Text {
  ["number", "added_lines", "removed_lines", "altered_lines", "charged_lines", "total", "amount"]
    .map(name => invoice.json_at(name))
    .join(" ")
}

// Each line on a page, as in "+1:3[B,C]" for round 1's line 3, added, with the marks B and C.
fn Account.lines(self, number: Int, query: Str = "") -> Text {
  page = @book.author.get("{@book.path}/invoices/{number}/lines{query}")
  lines = List.filled_by(page.int_at("items.size"), i => {
    (round, line) = (page.int_at("items.{i}.round"), page.int_at("items.{i}.line"))
    expect page.text_at("items.{i}.text") == "Line {line}"
    sign = page.text_at("items.{i}.change").replace("added", "+").replace("removed", "-")
    names = List.filled_by(page.int_at("items.{i}.marks.size"), k => {
      id = page.text_at("items.{i}.marks.{k}")
      @book.author.get("{@book.path}/proofs/{round}/marks/{id}").text_at("replacement")
    })

    "{sign}{round}:{line}[{names.join(",")}]"
  })

  next = page.json_at("next")
  lines.join(" ") + if next == "null" { "" } else { " next {next}" }
}

test "an open proof's alterations are estimated, and aren't invoiced even if approved" {
  with_server(() => {
    Account { book, a, d, .. } = marked_up()
    expect book.bill().json_at("amount") == "0.00" and book.bill().json_at("invoiced") == "0.00"
    expect book.bill().json_at("estimate")
      == `{"altered_lines":6,"free_lines_left":0,"charged_lines":4,"amount":10.00}`

    _ = reject(book.editor, d)
    _ = approve(book.editor, a)
    expect book.bill().int_at("altered_lines") == 2 and book.bill().json_at("amount") == "0.00"
    expect book.bill().json_at("estimate")
      == `{"altered_lines":4,"free_lines_left":0,"charged_lines":2,"amount":5.00}`
    expect refusal(book.invoice()) == "409 nothing_to_invoice"
    expect refusal(book.close()) == "409 still_open"
  })
}

test "each invoice makes up the difference since the last, until a final one closes the book" {
  with_server(() => {
    account = released()
    Account { book, a, b, c, e, .. } = account
    first = book.invoice()
    expect first.status() == 201 and figures(first) == "1 4 0 4 2 5.00 5.00"
    expect first.text_at("issued_at").starts_with("2027-03-01T09:")
    expect refusal(book.invoice()) == "409 nothing_to_invoice"

    // C still touches B's line.
    _ = reclassify(book.editor, b, :fix)
    expect refusal(book.invoice()) == "409 nothing_to_invoice"
    _ = reclassify(book.editor, c, :fix)
    expect figures(book.invoice()) == "2 0 2 2 0 0.00 -5.00"
    expect book.author.get("{book.path}/invoices/1").body == first.body

    _ = reclassify(book.editor, a, :fix)
    _ = reclassify(book.editor, c, :alteration)
    expect figures(book.invoice()) == "3 2 2 2 0 0.00 0.00"

    second = book.upload(six_lines)
    f = add_mark(book.author, second, :alteration, span(3, 0, 3, 1), "F")
    _ = approve(book.editor, f)
    _ = reclassify(book.editor, e, :alteration)
    expect figures(book.invoice()) == "4 1 0 3 1 2.50 2.50"
    expect book.bill().json_at("amount") == "5.00" and book.bill().json_at("invoiced") == "2.50"

    _ = release(book.editor, second)
    last = book.close()
    expect figures(last) == "5 1 0 4 2 5.00 2.50"
    expect first.json_at("final") == "false" and last.json_at("final") == "true"
    listed = book.editor.get("{book.path}/invoices")
    expect listed.int_at("items.size") == 5

    kill()
    start([])
    upload = `{"lines":["Line 1"]}`
    for reply in [
      book.typesetter.post("{book.path}/proofs", upload),
      reclassify(book.editor, f, :fix),
      reclassify(book.editor, f, :alteration),
      book.invoice(),
      book.close(),
    ] {
      expect refusal(reply) == "409 closed"
    }

    expect book.author.post("{book.path}/proofs", upload).status() == 403
    expect reclassify(book.author, f, :fix).status() == 403
    expect book.editor.post("{book.path}/invoices", `{}`).status() == 403
    expect refusal(reject(book.editor, f)) == "409 released"
    for name in ["amount", "estimate.amount", "invoiced"] {
      expect book.bill().json_at(name) == "5.00"
    }

    expect book.typesetter.get(book.path).json_at("closed") == "true"
    expect book.typesetter.get("{account.proof}/corrections").int_at("items.size") == 4
    expect book.typesetter.get("{second}/corrections").int_at("items.size") == 1

    // Each invoice and its lines are as they were when it was issued.
    expect book.editor.get("{book.path}/invoices").body == listed.body
    expect account.lines(1) == "+1:1[A] +1:2[A] +1:3[B,C] +1:4[C]"
    expect account.lines(2) == "-1:3[] -1:4[]"
    expect account.lines(3) == "-1:1[] -1:2[] +1:3[C] +1:4[C]"
    expect account.lines(4) == "+1:5[E]"
    expect account.lines(5) == "+2:3[F]"
  })
}

test "an invoice's lines come in pages, which run on from one round to the next" {
  with_server(() => {
    account = released()
    Account { book, a, .. } = account
    _ = book.invoice()
    expect account.lines(1, "?limit=3") == "+1:1[A] +1:2[A] +1:3[B,C] next 4"
    expect account.lines(1, "?limit=3&from=4") == "+1:4[C]"

    _ = reclassify(book.editor, a, :fix)
    _ = release(book.editor, book.upload(six_lines))
    third = book.upload(six_lines)
    _ = add_mark(book.author, third, :alteration, span(5, 0, 7, 0), "G")
    _ = release(book.editor, third)
    _ = book.invoice()
    expect account.lines(2, "?limit=2&from=2") == "-1:2[] +3:5[G] next 4"
    expect account.lines(2, "?limit=2&from=3") == "+3:5[G] +3:6[G]"
    for from in [5, Int.max_value()] { expect account.lines(2, "?from={from}") == "" }
  })
}

test "a final invoice needs no lines, and then all see that the book is closed" {
  with_server(() => {
    book = open_book("moby")
    expect book.typesetter.get(book.path).json_at("closed") == "false"
    expect figures(book.close()) == "1 0 0 0 0 0.00 0.00"
    expect book.author.get("{book.path}/invoices/1/lines").int_at("items.size") == 0

    latecomer = book.seat("latecomer", :proofreader)
    for client in [publisher(), book.author, book.editor, book.typesetter, latecomer.client] {
      expect client.get("/books").json_at("items.0.closed") == "true"
    }

    expect publisher().delete("{book.path}/people/{latecomer.id}").status() == 204
    expect publisher().get(open_book("emma").path).json_at("closed") == "false"
  })
}

test "invoices are listed by number, in pages, and each book numbers its own" {
  with_server(() => {
    Account { book, a, c, .. } = released()
    _ = book.invoice()
    for mark in [a, c] {
      _ = reclassify(book.editor, mark, :fix)
      _ = book.invoice()
    }

    expect figures(released().book.invoice()) == "1 4 0 4 2 5.00 5.00"
    page = book.author.get("{book.path}/invoices?limit=2")
    expect page.int_at("items.size") == 2 and page.int_at("items.1.number") == 2
    rest = book.author.get("{book.path}/invoices?limit=2&from={page.int_at("next")}")
    expect rest.int_at("items.0.number") == 3 and rest.json_at("next") == "null"
  })
}

test "only the publisher issues an invoice, and only those who see the bill read one" {
  with_server(() => {
    (book, outsider) = (released().book, hire("outsider").client)
    invoices = "{book.path}/invoices"
    for client in [book.author, book.editor, book.proofreader, book.typesetter] {
      expect client.post(invoices, `{}`).status() == 403
    }

    expect outsider.post(invoices, `{}`).status() == 404
    expect book.invoice().status() == 201
    for (end, status) in [
      ("", 200),
      ("/1", 200),
      ("/0", 404),
      ("/2", 404),
      ("/1/lines", 200),
      ("/2/lines", 404),
    ] {
      for client in [book.author, book.editor, publisher()] {
        expect client.get(invoices + end).status() == status
      }

      for client in [book.proofreader, book.typesetter] {
        expect client.get(invoices + end).status() == 403
      }

      expect outsider.get(invoices + end).status() == 404
    }
  })
}

test "a final invoice that's repeated under its key gets the first reply" {
  with_server(() => {
    invoices = "{released().book.path}/invoices"
    keyed = publisher().with_header("idempotency-key", "closing")
    first = keyed.post(invoices, `{"final":true}`)
    expect first.status() == 201 and keyed.post(invoices, `{"final":true}`).body == first.body
  })
}

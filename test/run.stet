// Takes the built server through its largest proof, with the most marks that a person may make,
// replaces its text, and then invoices a book with the most lines.
import exec
import json
import tasks
import web
import ./desk { check, client, Made, mark, publisher_token, put, seat, start }

const line_count = 100_000
const mark_count = 20_000

fn open_dear_book() -> Text {
  terms = `{"title":"Emma","contract":{"free_lines":0,"price_per_line":1000000}}`
  client(publisher_token).post_json<Made>("/books", terms).id
}

fn short_lines() -> Text {
  json.object().put("lines", List.filled(line_count, "a")).finish()
}

fn replace_lines(editor: web.Client, book: Str, lines: List<Text>) {
  body = json.object().put("lines", lines).finish()
  reply = json.parse(editor.request("/books/{book}/proofs/1/lines", put(body)).body)
  check(reply.at("line_count").int() == lines.size, "the proof has its new lines")
}

// Each of the author's marks covers all of the proof.
fn estimate_and_remove_rivals() {
  book = open_dear_book()
  (author, editor) = (seat(book, "author"), seat(book, "editor"))
  _ = editor.post_json<json.Tree>("/books/{book}/proofs", short_lines())
  everything = mark("alteration", 1, line_count + 1, "b")
  rivals = tasks.map_index(mark_count, 32, _ => {
    author.post_json<Made>("/books/{book}/proofs/1/marks", everything)
  })

  bill = json.parse(author.get("/books/{book}/bill").body)
  check(bill.at("estimate").at("altered_lines").int() == line_count, "each line is estimated once")

  _ = tasks.map_index(mark_count, 32, i => {
    editor.request(
      "/books/{book}/proofs/1/marks/{rivals[i].id}/ruling",
      put(`{"verdict":"rejected"}`),
    ).status
  })

  replace_lines(editor, book, List.filled(line_count - 1, "a"))  // Only the last line is dropped.
  left = json.parse(editor.get("/books/{book}/proofs/1/marks").body)
  check(left.at("items").items().count() == 0, "every rejected mark is removed")
}

fn invoice_largest_book() {
  (book, lines) = (open_dear_book(), short_lines())
  (publisher, author, editor) =
    (client(publisher_token), seat(book, "author"), seat(book, "editor"))
  everything = mark("alteration", 1, line_count + 1, "b")
  for round in 1..=50 {
    _ = editor.post_json<json.Tree>("/books/{book}/proofs", lines)
    _ = author.post_json<Made>("/books/{book}/proofs/{round}/marks", everything)
    _ = editor.post("/books/{book}/proofs/{round}/release", :empty)
  }

  first = publisher.post_json<json.Tree>("/books/{book}/invoices", `{}`)
  check(first.at("added_lines").int() == 5_000_000, "every line is added")
  check(first.at("amount").json() == "5000000000000.00", "every line is charged")
  for (from, round, line) in [(1, 1, 1), (4_999_001, 50, 99_001)] {
    page = json.parse(author.get("/books/{book}/invoices/1/lines?limit=1000&from={from}").body)
    top = page.at("items").item(0)
    check(top.at("round").int() == round and top.at("line").int() == line, "lines are in order")
    check(page.at("items").items().count() == 1_000, "the page is full")
  }

  last = publisher.post_json<json.Tree>("/books/{book}/invoices", `{"final":true}`)
  check(last.at("total").json() == "5000000000000.00", "the total is the same")
  check(last.at("amount").json() == "0.00", "nothing is charged twice")
  no_lines = json.parse(author.get("/books/{book}/invoices/2/lines").body)
  check(no_lines.at("items").items().count() == 0, "the final invoice has no lines")
}

fn main() {
  var server = start()
  terms = `{"title":"Moby","contract":{"free_lines":100,"price_per_line":2.50}}`
  book = client(publisher_token).post_json<Made>("/books", terms).id
  (author, editor, typesetter) =
    (seat(book, "author"), seat(book, "editor"), seat(book, "typesetter"))

  lines = List.filled(line_count, "whale ".repeat(27))
  _ = typesetter.post_json<json.Tree>(
    "/books/{book}/proofs",
    json.object().put("lines", List.filled(line_count, "wrong ".repeat(27))).finish(),
  )

  replace_lines(editor, book, lines)

  // One mark overlaps all the others, which each alter five lines.
  everything = mark("alteration", 1, line_count + 1, "🐋".repeat(5_000), version: 2)
  rival = author.post_json<Made>("/books/{book}/proofs/1/marks", everything).id
  _ = tasks.map_index(mark_count - 1, 32, i => {
    author.post_json<Made>(
      "/books/{book}/proofs/1/marks",
      mark("alteration", 5 * i + 1, 5 * i + 6, "fish", version: 2),
    )
  })

  replace_lines(editor, book, lines)  // This time, each mark's lines have to be kept.
  overlaps = json.parse(editor.get("/books/{book}/proofs/1/overlaps").body)
  check(overlaps.at("items").item(0).at("marks").items().count() == mark_count, "all overlap")

  _ = editor.request("/books/{book}/proofs/1/marks/{rival}/ruling", put(`{"verdict":"rejected"}`))

  // The author has made all the marks that they may, and that doesn't stop anyone else.
  fix = mark("fix", line_count, line_count + 1, "whale", version: 3)
  _ = seat(book, "proofreader").post_json<Made>("/books/{book}/proofs/1/marks", fix)
  _ = editor.post("/books/{book}/proofs/1/release", :empty)

  // All of that is really on the disk.
  _ = exec.stop(server, :kill, 0s)
  server = start()

  var collected = 0, next: Int? = 1
  while next is some(from) {
    page =
      json.parse(typesetter.get("/books/{book}/proofs/1/corrections?limit=1000&from={from}").body)
    collected += page.at("items").items().count()
    next = page.at("next").opt_int()
  }

  check(collected == mark_count, "every approved mark is collected")
  bill = json.parse(author.get("/books/{book}/bill").body)
  check(bill.at("amount").json() == "249737.50", "99,895 lines are charged")

  estimate_and_remove_rivals()
  invoice_largest_book()
  check(exec.stop(server, :term, 10s) is :exited(0), "the server stops cleanly")
}

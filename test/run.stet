// Takes the built server through its largest proof, with the most marks that a person may make,
// replaces its text, and then invoices a book with the most lines.
//
// It starts in an empty folder, with the program's path in PROGRAM, a free port in PORT, and its
// address in URL.
import exec
import json { Json }
import settings
import tasks
import web

const publisher_token = "the-publishers-own-long-token"

const line_count = 100_000
const mark_count = 20_000

data Hired is Json { id: Text, token: Text }
data Made is Json { id: Text }

// Starts the server, and waits until it says that it's ready.
fn start() -> exec.Child {
  program = settings.program("PROGRAM") else panic("PROGRAM isn't set")
  options = exec.Start {
    env: [exec.Variable { name: "PUBLISHER_TOKEN", value: publisher_token }],
    output: :pipe,
    error: :inherit,
    overrides: exec.any_environment(),
  }

  :started(server) = exec.start(program, options) else panic("the server didn't start")
  if Exec.stream(server, :output)?.next() is none { panic("the server didn't start") }
  server
}

fn client(token: Str) -> web.Client {
  url = settings.url("URL") else panic("URL isn't set")
  web.Client { site: web.site(url), auth: web.bearer_from_secret(copy token, url) }
}

fn seat(book: Str, role: Str) -> web.Client {
  publisher = client(publisher_token)
  person = publisher.post_json<Hired>("/people", json.object().put("name", role).finish())
  body = json.object().put("role", role).finish()
  request = web.Request { method: "PUT", body: :bytes("application/json", body.bytes) }
  _ = publisher.request("/books/{book}/people/{person.id}", request)
  client(person.token)
}

// A mark on the lines from `first` up to `end`.
fn mark(kind: Str, first: Int, end: Int, replacement: Str, version: Int = 1) -> Text {
  range = json
    .object()
    .object("from", json.object().put("line", first).put("offset", 0))
    .object("to", json.object().put("line", end).put("offset", 0))
  json
    .object()
    .object("range", range)
    .put("replacement", replacement)
    .put("kind", kind)
    .put("version", version)
    .finish()
}

fn check(holds: Bool, what: Str) {
  if not holds { panic("expected that {what}") }
}

fn open_dear_book() -> Text {
  terms = `{"title":"Emma","contract":{"free_lines":0,"price_per_line":1000000}}`
  client(publisher_token).post_json<Made>("/books", terms).id
}

fn short_lines() -> Text {
  json.object().put("lines", List.filled(line_count, "a")).finish()
}

fn replace_lines(editor: web.Client, book: Str, lines: List<Text>) {
  body = json.object().put("lines", lines).finish()
  request = web.Request { method: "PUT", body: :bytes("application/json", body.bytes) }
  reply = json.parse(editor.request("/books/{book}/proofs/1/lines", request).body)
  check(reply.at("line_count").int() == lines.size, "the proof has its new lines")
}

// Each of the author's marks covers all of the proof.
fn estimate_rivals() {
  book = open_dear_book()
  author = seat(book, "author")
  _ = seat(book, "editor").post_json<json.Tree>("/books/{book}/proofs", short_lines())
  everything = mark("alteration", 1, line_count + 1, "b")
  _ = tasks.map_index(mark_count, 32, _ => {
    author.post_json<Made>("/books/{book}/proofs/1/marks", everything)
  })

  bill = json.parse(author.get("/books/{book}/bill").body)
  check(bill.at("estimate").at("altered_lines").int() == line_count, "each line is estimated once")
}

fn invoice_largest_book() {
  (book, lines) = (open_dear_book(), short_lines())
  (publisher, author, editor) =
    (client(publisher_token), seat(book, "author"), seat(book, "editor"))
  everything = mark("alteration", 1, line_count + 1, "b")
  for round in 1..=50 {
    _ = editor.post_json<json.Tree>("/books/{book}/proofs", lines)
    _ = author.post_json<Made>("/books/{book}/proofs/{round}/marks", everything)
    _ = editor.post("/books/{book}/proofs/{round}/release", :empty)
  }

  first = publisher.post_json<json.Tree>("/books/{book}/invoices", `{}`)
  check(first.at("added_lines").int() == 5_000_000, "every line is added")
  check(first.at("amount").json() == "5000000000000.00", "every line is charged")
  for (from, round, line) in [(1, 1, 1), (4_999_001, 50, 99_001)] {
    page = json.parse(author.get("/books/{book}/invoices/1/lines?limit=1000&from={from}").body)
    top = page.at("items").item(0)
    check(top.at("round").int() == round and top.at("line").int() == line, "lines are in order")
    check(page.at("items").items().count() == 1_000, "the page is full")
  }

  last = publisher.post_json<json.Tree>("/books/{book}/invoices", `{"final":true}`)
  check(last.at("total").json() == "5000000000000.00", "the total is the same")
  check(last.at("amount").json() == "0.00", "nothing is charged twice")
  no_lines = json.parse(author.get("/books/{book}/invoices/2/lines").body)
  check(no_lines.at("items").items().count() == 0, "the final invoice has no lines")
}

fn main() {
  var server = start()
  terms = `{"title":"Moby","contract":{"free_lines":100,"price_per_line":2.50}}`
  book = client(publisher_token).post_json<Made>("/books", terms).id
  (author, editor, typesetter) =
    (seat(book, "author"), seat(book, "editor"), seat(book, "typesetter"))

  lines = List.filled(line_count, "whale ".repeat(27))
  _ = typesetter.post_json<json.Tree>(
    "/books/{book}/proofs",
    json.object().put("lines", List.filled(line_count, "wrong ".repeat(27))).finish(),
  )

  replace_lines(editor, book, lines)

  // One mark overlaps all the others, which each alter five lines.
  everything = mark("alteration", 1, line_count + 1, "🐋".repeat(5_000), version: 2)
  rival = author.post_json<Made>("/books/{book}/proofs/1/marks", everything).id
  _ = tasks.map_index(mark_count - 1, 32, i => {
    author.post_json<Made>(
      "/books/{book}/proofs/1/marks",
      mark("alteration", 5 * i + 1, 5 * i + 6, "fish", version: 2),
    )
  })

  replace_lines(editor, book, lines)  // This time, each mark's text has to be compared.
  overlaps = json.parse(editor.get("/books/{book}/proofs/1/overlaps").body)
  check(overlaps.at("items").item(0).at("marks").items().count() == mark_count, "all overlap")

  rejection = web.Request {
    method: "PUT",
    body: :bytes("application/json", `{"verdict":"rejected"}`),
  }

  _ = editor.request("/books/{book}/proofs/1/marks/{rival}/ruling", rejection)

  // The author has made all the marks that they may, and that doesn't stop anyone else.
  fix = mark("fix", line_count, line_count + 1, "whale", version: 3)
  _ = seat(book, "proofreader").post_json<Made>("/books/{book}/proofs/1/marks", fix)
  _ = editor.post("/books/{book}/proofs/1/release", :empty)

  // All of that is really on the disk.
  _ = exec.stop(server, :kill, 0s)
  server = start()

  var collected = 0, next: Int? = 1
  while next is some(from) {
    page =
      json.parse(typesetter.get("/books/{book}/proofs/1/corrections?limit=1000&from={from}").body)
    collected += page.at("items").items().count()
    next = page.at("next").opt_int()
  }

  check(collected == mark_count, "every approved mark is collected")
  bill = json.parse(author.get("/books/{book}/bill").body)
  check(bill.at("amount").json() == "249737.50", "99,895 lines are charged")

  estimate_rivals()
  invoice_largest_book()
  check(exec.stop(server, :term, 10s) is :exited(0), "the server stops cleanly")
}

// Takes the built server through its largest proof, with the most marks that a person may make,
// replaces its text, and then invoices a book with the most lines.
import exec
import json
import tasks
import web
import ./desk { check, client, Made, mark, open_book, publisher_token, put, seat, start, text_of }

const line_count = 100_000
const mark_count = 20_000
const highest_price: desk.Price = 1_000_000

fn main() {
  var server = start()
  largest = mark_up_largest_proof()
  release_largest_proof(largest)

  // All of that is really on the disk.
  _ = exec.stop(server, :kill, 0s)
  server = start()
  collect_and_bill(largest.book)

  rivals = mark_everything_many_times()
  estimate_rivals(rivals.book)
  remove_rivals(rivals)

  invoice_largest_book()
  check(exec.stop(server, :term, 10s) is :exited(0), "the server stops cleanly")
}

data Book { id: Text, author: web.Client, editor: web.Client, typesetter: web.Client }

fn staff(id: Str) -> Book {
  Book {
    id,
    author: seat(id, "author"),
    editor: seat(id, "editor"),
    typesetter: seat(id, "typesetter"),
  }
}

fn Book.replace_lines(self, count: Size, line: Str) {
  reply = @editor.request("/books/{@id}/proofs/1/lines", put(text_of(count, line)))
  check(json.parse(reply.body).at("line_count").int() == count, "the proof has its new lines")
}

// Returns the id of the author's new mark.
fn Book.add_mark(self, body: Str) -> Text {
  @author.post_json<Made>("/books/{@id}/proofs/1/marks", body).id
}

fn Book.reject(self, id: Str) {
  _ = @editor.request("/books/{@id}/proofs/1/marks/{id}/ruling", put(`{"verdict":"rejected"}`))
}

fn Book.bill(self) -> json.Doc { json.parse(@author.get("/books/{@id}/bill").body) }

// A book whose first proof has the most marks that its author may make. `rivals` has the ids of
// those that cover all of it.
data MarkedBook { book: Book, rivals: List<Text> }

// One mark overlaps all the others, which each alter five lines.
fn mark_up_largest_proof() -> MarkedBook {
  book = staff(open_book(free_lines: 100))
  wrong = text_of(line_count, "wrong ".repeat(27))
  _ = book.typesetter.post_json<json.Tree>("/books/{book.id}/proofs", wrong)
  line = "whale ".repeat(27)
  book.replace_lines(line_count, line)

  rival = book.add_mark(mark("alteration", 1, line_count + 1, "🐋".repeat(5_000), version: 2))
  _ = tasks.map_index(mark_count - 1, 32, i => {
    book.add_mark(mark("alteration", 5 * i + 1, 5 * i + 6, "fish", version: 2))
  })

  book.replace_lines(line_count, line)  // This time, each mark's lines have to be kept.
  MarkedBook { book, rivals: [rival] }
}

fn release_largest_proof(marked: MarkedBook) {
  book = marked.book
  overlaps = json.parse(book.editor.get("/books/{book.id}/proofs/1/overlaps").body)
  check(overlaps.at("items").item(0).at("marks").items().count() == mark_count, "all overlap")
  for rival in marked.rivals { book.reject(rival) }

  // The author has made all the marks that they may, and that doesn't stop anyone else.
  fix = mark("fix", line_count, line_count + 1, "whale", version: 3)
  _ = seat(book.id, "proofreader").post_json<Made>("/books/{book.id}/proofs/1/marks", fix)
  _ = book.editor.post("/books/{book.id}/proofs/1/release", :empty)
}

fn collect_and_bill(book: Book) {
  var collected = 0, next: Int? = 1
  while next is some(from) {
    reply = book.typesetter.get("/books/{book.id}/proofs/1/corrections?limit=1000&from={from}")
    page = json.parse(reply.body)
    collected += page.at("items").items().count()
    next = page.at("next").opt_int()
  }

  check(collected == mark_count, "every approved mark is collected")
  check(book.bill().at("amount").json() == "249737.50", "99,895 lines are charged")
}

fn mark_everything_many_times() -> MarkedBook {
  book = staff(open_book(price: highest_price))
  _ = book.editor.post_json<json.Tree>("/books/{book.id}/proofs", text_of(line_count, "a"))
  everything = mark("alteration", 1, line_count + 1, "b")
  rivals = tasks.map_index(mark_count, 32, _ => book.add_mark(everything))
  MarkedBook { book, rivals }
}

fn estimate_rivals(book: Book) {
  estimated = book.bill().at("estimate").at("altered_lines").int()
  check(estimated == line_count, "each line is estimated once")
}

fn remove_rivals(marked: MarkedBook) {
  MarkedBook { book, rivals } = marked
  _ = tasks.map_index(rivals.size, 32, i => book.reject(rivals[i]))
  book.replace_lines(line_count - 1, "a")  // Only the last line is dropped.
  left = json.parse(book.editor.get("/books/{book.id}/proofs/1/marks").body)
  check(left.at("items").items().count() == 0, "every rejected mark is removed")
}

fn invoice_largest_book() {
  (book, lines) = (open_book(price: highest_price), text_of(line_count, "a"))
  (publisher, author, editor) =
    (client(publisher_token), seat(book, "author"), seat(book, "editor"))
  everything = mark("alteration", 1, line_count + 1, "b")
  for round in 1..=50 {
    _ = editor.post_json<json.Tree>("/books/{book}/proofs", lines)
    _ = author.post_json<Made>("/books/{book}/proofs/{round}/marks", everything)
    _ = editor.post("/books/{book}/proofs/{round}/release", :empty)
  }

  first = publisher.post_json<json.Tree>("/books/{book}/invoices", `{}`)
  check(first.at("added_lines").int() == 5_000_000, "every line is added")
  check(first.at("amount").json() == "5000000000000.00", "every line is charged")
  for (from, round, line) in [(1, 1, 1), (4_999_001, 50, 99_001)] {
    page = json.parse(author.get("/books/{book}/invoices/1/lines?limit=1000&from={from}").body)
    top = page.at("items").item(0)
    check(top.at("round").int() == round and top.at("line").int() == line, "lines are in order")
    check(page.at("items").items().count() == 1_000, "the page is full")
  }

  last = publisher.post_json<json.Tree>("/books/{book}/invoices", `{"final":true}`)
  check(last.at("total").json() == "5000000000000.00", "the total is the same")
  check(last.at("amount").json() == "0.00", "nothing is charged twice")
  no_lines = json.parse(author.get("/books/{book}/invoices/2/lines").body)
  check(no_lines.at("items").items().count() == 0, "the final invoice has no lines")
}

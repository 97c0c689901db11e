// Fills the built server's memory with other books' proofs, and then has an editor settle a mark.
import exec
import json
import tasks
import web
import ./desk { check, Made, mark, open_book, post, put, seat, start, text_of }

const max_rounds = 50

// Unlike `request`, this doesn't fail for a refusal.
fn reply(sender: web.Client, path: Url, request: web.Request) -> web.Response {
  :response(response) = sender.send(path, request) else panic("the server didn't answer")
  response
}

// Whether a new mark gets 507. If it's accepted, it's withdrawn again.
fn refuses_mark(author: web.Client, book: Str) -> Bool {
  marked = reply(author, "/books/{book}/proofs/1/marks", post(mark("fix", 2, 3, "a")))
  if marked.status == 201 {
    id = marked.parse_json<Made>().id
    _ = author.request("/books/{book}/proofs/1/marks/{id}", web.Request { method: "DELETE" })
  }

  marked.status == 507
}

// Uploads smaller and smaller proofs to other books, until this one has no room for a mark.
fn fill_memory(author: web.Client, book: Str) {
  var line_count = 100_000
  for _ in 0..20 {
    other = open_book()
    editor = seat(other, "editor")
    var round = 1
    for _ in 0..max_rounds {
      lines = text_of(line_count, "whale ".repeat(27))
      if reply(editor, "/books/{other}/proofs", post(lines)).status == 201 {
        _ = reply(editor, "/books/{other}/proofs/{round}/release", post(""))
        round += 1
      } else {
        line_count = max(line_count / 2, 300)
      }

      // An upload's own memory is given back a little later.
      if refuses_mark(author, book) {
        _ = tasks.sleep(2s)
        if refuses_mark(author, book) { return }
      }
    }
  }

  panic("the memory never filled")
}

fn main() {
  var server = start(memory: "512M")
  book = open_book()
  (author, editor) = (seat(book, "author"), seat(book, "editor"))
  lines = `{"lines":["Call me Ishmael. Some","years ago, never mind"]}`
  _ = editor.post_json<json.Tree>("/books/{book}/proofs", lines)
  altered = `{"kind":"alteration","replacement":"Name","range":{"from":{"line":1,"offset":0},"to":{"line":1,"offset":4}}}`
  id = author.post_json<Made>("/books/{book}/proofs/1/marks", altered).id
  fill_memory(author, book)

  for (what, body) in [
    ("ruling", `{"verdict":"approved"}`),
    ("kind", `{"kind":"fix"}`),
    ("kind", `{"kind":"alteration"}`),
    ("ruling", json.object().put("verdict", "rejected").put("note", "n".repeat(1_000)).finish()),
  ] {
    got = reply(editor, "/books/{book}/proofs/1/marks/{id}/{what}", put(body)).status
    check(got == 200, "a new {what} gets 200, and not {got}")
  }

  // Its key and its reply have to be stored too.
  keyed = web.Client { ..editor, headers: [("idempotency-key", "release")] }
  released = reply(keyed, "/books/{book}/proofs/1/release", post(""))
  check(released.status == 200, "the release gets 200")
  bill = json.parse(author.get("/books/{book}/bill").body)
  check(bill.at("amount").json() == "0.00", "the rejected mark isn't billed")
  check(exec.stop(server, :term, 10s) is :exited(0), "the server stops cleanly")
}

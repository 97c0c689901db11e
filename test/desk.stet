// Helpers for the scripts, which drive the built server.
//
// A script starts in an empty folder, with the program's path in PROGRAM, a free port in PORT, and
// its address in URL.
import exec
import json { Json }
import settings
import web

pub const publisher_token = "the-publishers-own-long-token"

pub type Price = Decimal(2)

data Hired is Json { id: Text, token: Text }
pub data Made is Json { id: Text }

// Starts the server, and waits until it says that it's ready. `memory` is its limit, as in "512M".
pub fn start(memory: Str? = none) -> exec.Child {
  program = settings.program("PROGRAM") else panic("PROGRAM isn't set")
  var env: List<exec.Variable> = [exec.Variable { name: "PUBLISHER_TOKEN", value: publisher_token }]
  if memory is some(limit) {
    env.push(exec.Variable { name: "STET_MEMORY", value: limit })
  }

  options = exec.Start { env, output: :pipe, error: :inherit, overrides: exec.any_environment() }

  :started(server) = exec.start(program, options) else panic("the server didn't start")
  if Exec.stream(server, :output)?.next() is none { panic("the server didn't start") }
  server
}

pub fn client(token: Str) -> web.Client {
  url = settings.url("URL") else panic("URL isn't set")
  web.Client { site: web.site(url), auth: web.bearer_from_secret(copy token, url) }
}

pub fn put(body: Str) -> web.Request {
  web.Request { method: "PUT", body: :bytes("application/json", body.bytes) }
}

pub fn post(body: Str) -> web.Request { web.Request { ..put(body), method: "POST" } }

// Returns the new book's id.
pub fn open_book(free_lines: Int = 0, price: Price = 2.50) -> Text {
  contract = json.object().put("free_lines", free_lines).put("price_per_line", price)
  terms = json.object().put("title", "Moby").object("contract", contract).finish()
  client(publisher_token).post_json<Made>("/books", terms).id
}

// The body of an upload or a replacement, whose lines are all the same.
pub fn text_of(line_count: Size, line: Str) -> Text {
  json.object().put("lines", List.filled(line_count, copy line)).finish()
}

pub fn seat(book: Str, role: Str) -> web.Client {
  publisher = client(publisher_token)
  person = publisher.post_json<Hired>("/people", json.object().put("name", role).finish())
  body = json.object().put("role", role).finish()
  _ = publisher.request("/books/{book}/people/{person.id}", put(body))
  client(person.token)
}

// A mark on the lines from `first` up to `end`.
pub fn mark(kind: Str, first: Int, end: Int, replacement: Str, version: Int = 1) -> Text {
  range = json
    .object()
    .object("from", json.object().put("line", first).put("offset", 0))
    .object("to", json.object().put("line", end).put("offset", 0))
  json
    .object()
    .object("range", range)
    .put("replacement", replacement)
    .put("kind", kind)
    .put("version", version)
    .finish()
}

pub fn check(holds: Bool, what: Str) {
  if not holds { panic("expected that {what}") }
}

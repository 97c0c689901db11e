// Helpers for the tests that run the real server, on a simulated network, disk and clock.
import json
import server/scenarios { Reply, TestClient, as_user }
import ./main
import ./markup { Kind }
import ./state { Role }

const publisher_token = "the-publishers-own-long-token"

pub fn with_server(scene: fn()) {
  scenarios.run(main.main, settings: ["PUBLISHER_TOKEN={publisher_token}"], scene)
}

pub fn publisher() -> TestClient {
  as_user("publisher").with_header("authorization", "Bearer {publisher_token}")
}

pub data Worker { id: Text, client: TestClient }

pub fn hire(name: Str) -> Worker {
  reply = publisher().post("/people", json.object().put("name", name).finish())
  Worker { id: reply.text_at("id"), client: as_user(name).with_login(reply) }
}

// A book, with a client for each of its roles.
pub data TestBook {
  path: Text,
  author: TestClient,
  proofreader: TestClient,
  editor: TestClient,
  typesetter: TestClient,
}

pub fn give_seat(path: Str, worker: Worker, role: Role) -> TestClient {
  body = json.object().put("role", role.name).finish()
  expect publisher().put("{path}/people/{worker.id}", body).status() == 204
  worker.client
}

fn seat_in(path: Str, name: Str, role: Role) -> Worker {
  worker = hire(name)
  _ = give_seat(path, worker, role)
  worker
}

pub fn TestBook.seat(self, name: Str, role: Role) -> Worker { seat_in(@path, name, role) }

// Its contract allows some lines free, and charges the price for each of the rest.
pub fn open_book(title: Str, price: Str = "1.50", free_lines: Int = 2) -> TestBook {
  contract = "\{\"free_lines\":{free_lines},\"price_per_line\":{price}}"
  reply = publisher().post("/books", "\{\"title\":{json.quote(title)},\"contract\":{contract}}")
  path = "/books/{reply.text_at("id")}"
  TestBook {
    path,
    author: seat_in(path, "{title}-author", :author).client,
    proofreader: seat_in(path, "{title}-proofreader", :proofreader).client,
    editor: seat_in(path, "{title}-editor", :editor).client,
    typesetter: seat_in(path, "{title}-typesetter", :typesetter).client,
  }
}

// Uploads the next round's proof, and returns its path.
pub fn TestBook.upload(self, lines: List<Text>) -> Text {
  reply = @typesetter.post("{@path}/proofs", json.object().put("lines", lines).finish())
  "{@path}/proofs/{reply.int_at("round")}"
}

pub fn put_lines(editor: TestClient, proof: Str, lines: List<Text>) -> Reply {
  editor.put("{proof}/lines", json.object().put("lines", lines).finish())
}

// The first page of the proof's lines.
pub fn lines_of(reader: TestClient, proof: Str) -> List<Text> {
  page = reader.get("{proof}/lines")
  List.filled_by(page.int_at("items.size"), i => page.text_at("items.{i}.text"))
}

pub fn refusal(reply: Reply) -> Text { "{reply.status()} {reply.text_at("error")}" }

// An amount as it's written in a reply.
pub fn money(cents: Int) -> Text {
  "{if cents < 0 { "-" } else { "" }}{cents.abs() / 100}.{(cents.abs() % 100).zero_pad(2)}"
}

// A range as a client would send it, which needn't be valid.
pub data Span is json.Json { from: Place, to: Place }
pub data Place { line: Int, offset: Int }

pub fn span(from_line: Int, from: Int, to_line: Int, to: Int) -> Span {
  Span { from: Place { line: from_line, offset: from }, to: Place { line: to_line, offset: to } }
}

// `version` is the proof's, as the mark's maker read it. It's left out if it's none.
pub fn mark_body(kind: Kind, range: Span, replacement: Str = "new", version: Int? = none) -> Text {
  body = json.object().put("kind", kind).put("range", range).put("replacement", replacement)
  if version is some(given) { body.put("version", given).finish() } else { body.finish() }
}

// Marks the proof, and returns the mark's path.
pub fn add_mark(
  maker: TestClient,
  proof: Str,
  kind: Kind,
  range: Span,
  replacement: Str = "new",
  version: Int? = none,
) -> Text {
  reply = maker.post("{proof}/marks", mark_body(kind, range, replacement, version))
  "{proof}/marks/{reply.text_at("id")}"
}

pub fn id_of(path: Str) -> Str { path.cut_last('/').1 else panic("a path has a slash") }

// Unlike `add_mark`, this returns the reply, which may be a refusal.
pub fn post_alteration(author: TestClient, proof: Str, version: Int, range: Span) -> Reply {
  author.post("{proof}/marks", mark_body(:alteration, range, version: version))
}

pub fn approve(editor: TestClient, mark: Str) -> Reply {
  editor.put("{mark}/ruling", `{"verdict":"approved"}`)
}

pub fn reject(editor: TestClient, mark: Str) -> Reply {
  editor.put("{mark}/ruling", `{"verdict":"rejected"}`)
}

pub fn release(editor: TestClient, proof: Str) -> Reply { editor.post("{proof}/release", "") }

pub fn TestBook.bill(self) -> Reply { @author.get("{@path}/bill") }

pub fn TestBook.invoice(self) -> Reply { publisher().post("{@path}/invoices", `{}`) }

pub fn TestBook.close(self) -> Reply { publisher().post("{@path}/invoices", `{"final":true}`) }

pub fn reclassify(editor: TestClient, mark: Str, kind: Kind) -> Reply {
  editor.put("{mark}/kind", json.object().put("kind", kind).finish())
}

// The proof correction desk. NOTES.md lists the rules that must always hold, and README.md says how
// each is checked.

import codec
import cores
import logging
import settings
import system
import server/auth
import server/config
import server/http
import server/private_rows
import server/saved_state
import ./access
import ./bills
import ./books
import ./invoice_lines
import ./invoices
import ./marks
import ./people
import ./privacy
import ./proofs
import ./releases
import ./replacing
import ./rulings
import ./state { database, publisher_rank }

// A book's rows can only be read for the publisher, or for someone who has a seat in it.
claim never uses private_rows.read_as except [
  access.viewer_for,
  access.writer_for,
  state.State.rules,
]

fn add_routes(edit router: http.Router<Text>) {
  people.add_routes(edit router)
  books.add_routes(edit router)
  proofs.add_routes(edit router)
  replacing.add_routes(edit router)
  marks.add_routes(edit router)
  rulings.add_routes(edit router)
  releases.add_routes(edit router)
  bills.add_routes(edit router)
  invoices.add_routes(edit router)
  invoice_lines.add_routes(edit router)
  router.health("/healthz", () => true)
}

// The publisher's token is a setting, and everyone else's was issued by the publisher.
fn sign_in(publisher: config.Tokens, request: http.SignInRequest) -> auth.SignIn<Text> {
  if auth.verify_token(request.bearer(), publisher) is some(proof) {
    return auth.by_proof(proof, publisher_rank)
  }

  auth.by_hash(request.bearer(), hash => {
    person = database.state().token_holder(codec.hex(hash)) else return :unknown
    log_writer(request.without_body(), person)
    :found(person, 0)
  })
}

// The library's audit line for a write names its caller only by a hash of their token, which isn't
// kept once the token is replaced. So this one names the person.
fn log_writer(request: http.Request, person: Str) {
  if request.method is "GET" | "HEAD" { return }
  logging.info("write requested", [
    ("person", "{person}"),
    ("method", "{request.method}"),
    ("path", "{request.path}"),
  ])
}

pub fn main() {
  system.private_file_modes()  // so that this machine's other users can't read what it saves
  host = settings.host("HOST") else "127.0.0.1"
  port = settings.port("PORT") else 8080
  publisher = config.token_from_env("PUBLISHER_TOKEN", "publisher")
  http_config = http.Config {
    max_body: 128 << 10,
    staff_role: publisher_rank,
    logged_params: ["book", "round", "id", "person"],  // so that the log shows what was changed
  }

  // Check the settings first, since opening the data may upgrade it, and that can't be undone.
  http_config.validate(host)
  with saved_state.Store = database.open() {
    cores.each(config.core_count(port), _ => {
      http.serve(
        host,
        port,
        http_config,
        request => sign_in(publisher, request),
        http.coded_errors,
        add_routes,
        store: database.upkeep(),
      )
    })
  }
}

// These tests break each rule in `State.rules` on purpose. The routes never do, so nothing else
// would notice if a rule were weakened or removed.

// Returns whether the rules let `user_id` make this edit to `before`.
fn allows(before: State, user_id: Str, make_edit: fn(edit State)) -> Bool {
  rank = if user_id == "publisher" { publisher_rank } else { 0 }
  var after = copy before, tx = saved_state.fake_tx(user_id, Moment.epoch(), rank)
  make_edit(edit after)
  saved_state.run_rules(before, after, edit tx)
  tx.broken_rule is none
}

fn book_at(price_per_line: billing.Price) -> Private<Book> {
  Private("moby", Book { title: "Moby", contract: Contract { free_lines: 2, price_per_line } })
}

// The book "moby", where each person's id is the name of their role.
fn staffed() -> State {
  var state = State {}
  state.books.put("moby", book_at(1.50))
  for role in Role.all {
    if role is not :publisher { state.seats.put(("moby", role.name), role) }
  }

  state
}

test "only the publisher manages people, books and seats" {
  user = each(Role.all).name
  person = Person { name: "Ann", token_hash: none }
  expect allows(staffed(), user, state => state.people.put("ann", person)) == (user == "publisher")
  expect allows(State {}, user, state => state.books.put("moby", book_at(1)))
    == (user == "publisher")
  expect allows(staffed(), user, state => state.seats.remove(("moby", "author")))
    == (user == "publisher")
}

test "a contract never changes" {
  expect not allows(staffed(), "publisher", state => state.books.put("moby", book_at(9)))
  expect not allows(staffed(), "publisher", state => state.books.remove("moby"))
}

fn put_text(edit state: State, line: Line) {
  state.texts.put(("moby", 1), Private("moby", ProofText { lines: [line] }))
}

fn upload(edit state: State) {
  state.proofs.put(("moby", 1), Private("moby", Proof {
    line_count: 1,
    uploaded_at: Moment.epoch(),
  }))

  put_text(edit state, "Call me Ishmael.")
}

// The book "moby", with its first proof.
fn in_proof() -> State {
  var state = staffed()
  upload(edit state)
  state
}

test "only a book's typesetter or editor uploads a proof" {
  role = each(Role.all)
  expect allows(staffed(), role.name, upload) == (role is :typesetter | :editor)
}

test "a proof's text never changes" {
  expect not allows(in_proof(), each(Role.all).name, state => put_text(edit state, "Call me Ahab."))
}

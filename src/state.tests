// These tests break each rule in `State.rules` on purpose. The routes never do, so nothing else
// would notice if a rule were weakened or removed. They come in the same order as the rules'
// groups.
import ./line_sets
import ./ranges

// Returns whether the rules let `user_id` make this edit to `before`.
fn allows(before: State, user_id: Str, make_edit: fn(edit State)) -> Bool {
  rank = if user_id == "publisher" { publisher_rank } else { 0 }
  var after = copy before, tx = saved_state.fake_tx(user_id, Moment.epoch(), rank)
  make_edit(edit after)
  saved_state.run_rules(before, after, edit tx)
  tx.broken_rule is none
}

// ---- Rows, and edits that save them ----

fn book_at(price_per_line: contracts.Price) -> Private<Book> {
  Private("moby", Book { title: "Moby", contract: Contract { free_lines: 2, price_per_line } })
}

fn put_proof(
  edit state: State,
  book: Str = "moby",
  round: Int = 1,
  line_count: Size = 1,
  version: Int = 1,
  release: Release? = none,
) {
  proof = Proof { line_count, uploaded_at: Moment.epoch(), release, version }
  state.proofs.put((book, round), Private(book, proof))
}

fn put_text(edit state: State, lines: Lines, round: Int = 1) {
  state.texts.put(("moby", round), Private("moby", ProofText { lines }))
}

fn upload(edit state: State, round: Int = 1) {
  put_proof(edit state, round: round)
  put_text(edit state, ["Call me Ishmael."], round)
}

fn replace_text(edit state: State, lines: Lines) {
  was = opened(state.proofs.get(("moby", 1)), private_rows.read_as("moby")) else panic("no proof")
  put_proof(edit state, line_count: lines.size, version: was.version + 1, release: was.release)
  put_text(edit state, lines)
}

fn release_proof(edit state: State) {
  put_proof(edit state, release: Release { editor: "editor", at: Moment.epoch() })
}

pub fn new_mark(maker: Role, id: Str = "m1") -> Mark {
  range = ranges.Range {
    from: ranges.Position { line: 1, offset: 0 },
    to: ranges.Position { line: 1, offset: 4 },
  }

  proposal = markup.Proposal {
    maker: maker.name,
    is_by_author: maker is :author,
    range,
    replacement: "Name",
    note: "",
    marked_as: :fix,
  }

  Mark { id, proposal: Frozen.of(proposal), kind: :fix }
}

fn ruled(verdict: markup.Verdict, id: Str = "m1") -> Mark {
  Mark {
    ..new_mark(:author, id),
    ruling: Frozen.of(markup.Ruling { verdict, editor: "editor", note: "" }),
  }
}

fn reclassified() -> Mark {
  Mark { ..new_mark(:author), kind: :alteration, reclassified_by: "editor" }
}

fn put_mark(edit state: State, mark: Mark) {
  state.marks.put(("moby", 1, mark.id), Private("moby", mark))
}

pub fn revise(edit state: State, mark: Mark) {
  put_mark(edit state, mark)
  state.revisions.put(("moby", 1), state.revision("moby", 1) + 1)
}

fn put_invoice(
  edit state: State,
  number: Int,
  total: contracts.Money,
  amount: contracts.Money,
  is_final: Bool = false,
) {
  invoice = Invoice {
    issued_at: Moment.epoch(),
    is_final,
    rounds: [],
    altered_lines: 0,
    charged_lines: 0,
    total,
    amount,
  }

  state.invoices.put(("moby", number), Private("moby", invoice))
}

fn put_snapshot(edit state: State, round: Int, number: Int, flags: List<Bool>) {
  snapshot = Snapshot { altered: line_sets.LineSet { flags }, was_billed: [true] }
  state.snapshots.put(("moby", round, number), Private("moby", snapshot))
}

fn issue_first(edit state: State) {
  put_invoice(edit state, 1, 3, 3)
  put_snapshot(edit state, 1, 1, [false, true])
}

fn close(edit state: State) {
  put_invoice(edit state, 1, 0, 0, is_final: true)
  state.closings.put("moby", Moment.epoch())
}

// ---- The book at each of its stages ----

// The book "moby", where each person's id is the name of their role.
fn staffed() -> State {
  var state = State {}
  state.books.put("moby", book_at(1.50))
  for role in Role.all {
    if role is not :publisher { state.seats.put(("moby", role.name), role) }
  }

  state
}

// The book "moby", with its first proof.
fn in_proof() -> State {
  var state = staffed()
  upload(edit state)
  state
}

// The first proof of "moby", with a mark that its author made.
pub fn marked() -> State {
  var state = in_proof()
  put_mark(edit state, new_mark(:author))
  state
}

pub fn released() -> State {
  var state = marked()
  release_proof(edit state)
  state
}

fn invoiced() -> State {
  var state = released()
  issue_first(edit state)
  state
}

// ---- Books ----

test "only the publisher manages people, books and seats" {
  user = each(Role.all).name
  person = Person { name: "Ann", token_hash: none }
  expect allows(staffed(), user, state => state.people.put("ann", person)) == (user == "publisher")
  expect allows(State {}, user, state => state.books.put("moby", book_at(1)))
    == (user == "publisher")
  expect allows(staffed(), user, state => state.seats.remove(("moby", "author")))
    == (user == "publisher")
}

test "a contract never changes" {
  expect not allows(staffed(), "publisher", state => state.books.put("moby", book_at(9)))
  expect not allows(staffed(), "publisher", state => state.books.remove("moby"))
}

test "someone who has lost their seat can't remove their mark" {
  var before = marked()
  before.seats.remove(("moby", "author"))
  before.seats.put(("emma", "author"), :author)
  expect not allows(before, "author", state => state.marks.remove(("moby", 1, "m1")))
}

// ---- Uploading a proof ----

test "only a book's typesetter or editor uploads a proof" {
  role = each(Role.all)
  expect allows(staffed(), role.name, state => upload(edit state))
    == (role is :typesetter | :editor)
}

test "a proof and its text are added together" {
  user = each(Role.all).name
  expect not allows(staffed(), user, state => put_text(edit state, ["Call me Ahab."]))
  expect not allows(staffed(), user, state => put_proof(edit state))

  var without_text = staffed()
  put_proof(edit without_text)
  expect not allows(without_text, user, state => replace_text(edit state, ["Call me Ahab."]))
}

test "a round starts only after the one before it is released" {
  (round, is_released) = (each(0, 2, 3), each(false, true))
  before = if is_released { released() } else { marked() }
  is_allowed = allows(before, "typesetter", state => upload(edit state, round))
  expect is_allowed == (round == 2 and is_released)
}

test "a proof's line count is the number of its lines" {
  (line_count, size) = (each(1, 2), each(1, 2))
  is_allowed = allows(each(staffed(), in_proof()), "editor", state => {
    put_proof(edit state, line_count: line_count, version: state.version("moby", 1) + 1)
    put_text(edit state, List.filled(size, Line("Call me Ishmael.")))
  })

  expect is_allowed == (line_count == size)
}

// ---- Replacing a proof's text ----

test "only an editor replaces a text, and not once it's released" {
  role = each(Role.all)
  expect allows(in_proof(), role.name, state => replace_text(edit state, ["Call me Ahab."]))
    == (role is :editor)
  expect not allows(released(), role.name, state => replace_text(edit state, ["Call me Ahab."]))
  expect not allows(in_proof(), role.name, state => state.texts.remove(("moby", 1)))
}

test "each new text is its proof's next version" {
  version = each(0..=3)
  expect (version == 1) == allows(staffed(), "editor", state => {
    upload(edit state)
    put_proof(edit state, version: version)
  })

  expect (version == 2) == allows(in_proof(), "editor", state => {
    put_text(edit state, ["Call me Ahab."])
    put_proof(edit state, version: version)
  })

  // A replacement may send the same text again.
  expect allows(in_proof(), "editor", state => put_proof(edit state, version: version))
    == (version is 1 | 2)
}

test "the lines that a mark touches never change" {
  var before = in_proof()
  put_mark(edit before, each(new_mark(:author), ruled(:approved), ruled(:rejected)))
  expect allows(before, "editor", state => replace_text(edit state, ["Call me Ishmael."]))
  expect not allows(before, "editor", state => replace_text(edit state, ["Call"]))
  expect not allows(before, "editor", state => replace_text(edit state, ["Cal"]))
  expect not allows(before, "editor", state => replace_text(edit state, ["Tell me Ishmael."]))
}

// ---- Releasing a proof ----

test "only an editor releases a proof, and that's final" {
  role = each(Role.all)
  expect allows(marked(), role.name, release_proof) == (role is :editor)
  expect not allows(staffed(), role.name, state => {
    upload(edit state)
    release_proof(edit state)
  })

  expect not allows(released(), role.name, state => put_proof(edit state))
  expect not allows(released(), role.name, state => state.proofs.remove(("moby", 1)))
}

test "a proof isn't released while its marks overlap" {
  verdict = each(markup.Verdict.all)
  var before = marked()
  put_mark(edit before, ruled(verdict, "m2"))
  expect allows(before, "editor", release_proof) == (verdict is :rejected)
}

test "a release approves only its book's authors' alterations" {
  (role, kind) = (each(Role.all), each(markup.Kind.all))
  mark = Mark { ..each(new_mark(:author), ruled(:approved), ruled(:rejected)), kind }
  var before = in_proof()
  put_mark(edit before, mark)
  before.seats.put(("moby", "coauthor"), :author)
  before.seats.put(("emma", "author"), :author)
  before.seats.remove(("moby", "author"))
  if role is not :publisher { before.seats.put(("moby", "author"), role) }

  expect allows(before, "editor", release_proof)
    == (role is :author or kind is :fix or mark.ruling is not none)
}

// ---- Making and editing marks ----

test "only authors and proofreaders add marks, each in their own name" {
  (role, maker) = (each(Role.all), each(Role.all))
  is_allowed = allows(in_proof(), role.name, state => put_mark(edit state, new_mark(maker)))
  expect is_allowed == (role == maker and role is :author | :proofreader)
}

test "a proofreader's mark can't pass for the author's" {
  var mark = new_mark(:proofreader)
  mark.proposal.edit_value(proposal => proposal.is_by_author = true)
  expect not allows(in_proof(), "proofreader", state => put_mark(edit state, mark))
}

test "a new mark has the kind that its maker gave it" {
  mark = new_mark(:author)
  for forged in [Mark { ..mark, kind: :alteration }, Mark { ..mark, reclassified_by: "editor" }] {
    expect not allows(in_proof(), "author", state => put_mark(edit state, forged))
  }
}

test "only an editor rules on a mark, and then its maker can't remove it" {
  role = each(Role.all)
  expect allows(marked(), role.name, state => put_mark(edit state, ruled(:approved)))
    == (role is :editor)
  expect not allows(in_proof(), role.name, state => put_mark(edit state, ruled(:approved)))

  var before = in_proof()
  put_mark(edit before, ruled(each(markup.Verdict.all)))
  expect not allows(before, role.name, state => state.marks.remove(("moby", 1, "m1")))
}

test "only an editor reclassifies a mark, before or after its release" {
  role = each(Role.all)
  for before in [marked(), released()] {
    expect allows(before, role.name, state => revise(edit state, reclassified()))
      == (role is :editor)
  }
}

test "an editor can't rule, reclassify or release in another's name" {
  var before = marked()
  before.seats.put(("moby", "other"), :editor)
  mark = new_mark(:author)
  for forged in [
    ruled(:rejected),
    Mark { ..mark, kind: :alteration },
    Mark { ..mark, kind: :alteration, reclassified_by: "editor" },
    Mark { ..mark, reclassified_by: "editor" },
  ] {
    expect not allows(before, "other", state => put_mark(edit state, forged))
  }

  expect not allows(before, "other", release_proof)
}

test "a mark is stored under its own id" {
  stray = Private("moby", new_mark(:author, "m2"))
  expect not allows(in_proof(), "author", state => state.marks.put(("moby", 1, "m1"), stray))
  expect not allows(marked(), "editor", state => state.marks.put(("moby", 1, "m1"), stray))
}

test "a mark is made only on the version that it names" {
  version = each(1..=3)
  var before = in_proof(), mark = new_mark(:author)
  replace_text(edit before, ["Call me Ahab."])
  mark.proposal.edit_value(proposal => proposal.version = version)
  expect allows(before, "author", state => put_mark(edit state, mark)) == (version == 2)
}

test "a mark lies within its proof's text" {
  for (line, offset, fits) in [
    (1, 16, true),
    (2, 0, true),
    (1, 17, false),
    (2, 1, false),
    (3, 0, false),
  ] {
    var mark = new_mark(:author)
    mark.proposal.edit_value(proposal => proposal.range.to = ranges.Position { line, offset })
    expect allows(in_proof(), "author", state => put_mark(edit state, mark)) == fits
  }

  var without_text = staffed()
  put_proof(edit without_text)
  expect not allows(without_text, "author", state => put_mark(edit state, new_mark(:author)))
}

test "a person has at most 20,000 marks on a proof" {
  var nearly_full = in_proof()
  for i in 1..20_000 { put_mark(edit nearly_full, new_mark(:author, "{i}")) }
  for count in [1, 2] {
    is_allowed = allows(nearly_full, "author", state => {
      for i in 0..count { put_mark(edit state, new_mark(:author, "new {i}")) }
    })

    expect is_allowed == (count == 1)
  }
}

test "a person's marks on a proof hold at most 16 MiB, wherever their text is" {
  set_time_limit(120s)
  letter = each("a", "🐋")
  (replacement, note) = each((5_000, 0), (0, 1_000), (5_000, 1_000), (512, 512), (800, 38))
  var mark = new_mark(:author)
  mark.proposal.edit_value(proposal => {
    proposal.replacement = letter.repeat(replacement)
    proposal.note = letter.repeat(note)
  })

  room = min((16 << 20) / (letter.size * (replacement + note)), 20_000)
  var before = in_proof()
  for i in 1..room { put_mark(edit before, Mark { ..mark, id: "{i}" }) }
  expect allows(before, "author", state => put_mark(edit state, mark))

  put_mark(edit before, Mark { ..mark, id: "last" })
  expect not allows(before, "author", state => put_mark(edit state, mark))
  expect allows(before, "proofreader", state => put_mark(edit state, new_mark(:proofreader)))

  // Older data may be over the quota, and its marks can still be withdrawn and ruled on.
  for id in ["m1", "m2"] { put_mark(edit before, Mark { ..mark, id }) }
  rejected = Mark { ..mark, ruling: ruled(:rejected).ruling }
  expect allows(before, "author", state => state.marks.remove(("moby", 1, "m1")))
  expect allows(before, "editor", state => put_mark(edit state, rejected))
}

// The 20,000 marks may be anyone's, on any proof, whatever an editor has made of them.
test "only a person's own marks on a proof use up their room on it" {
  set_time_limit(120s)
  (maker, (book, round)) =
    (each(Role.author, Role.proofreader), each(("moby", 1), ("moby", 2), ("emma", 1)))
  ruling = each(none, ruled(:rejected).ruling)
  var before = in_proof()
  for i in 0..20_000 {
    mark = Mark { ..new_mark(maker, "{i}"), ruling }
    before.marks.put((book, round, mark.id), Private(book, mark))
  }

  for role in [Role.author, Role.proofreader] {
    is_full = role == maker and book == "moby" and round == 1
    expect allows(before, role.name, state => put_mark(edit state, new_mark(role))) == not is_full
  }
}

// ---- Removing marks ----

test "only its maker removes a mark, and nobody rewords it" {
  role = each(Role.all)
  expect allows(marked(), role.name, state => state.marks.remove(("moby", 1, "m1")))
    == (role is :author)

  var mark = new_mark(:author)
  mark.proposal.edit_value(proposal => proposal.replacement = "Dub")
  expect not allows(marked(), role.name, state => put_mark(edit state, mark))
}

test "a replacement removes only rejected marks whose lines it changes" {
  (role, line) = (each(Role.all), each(Line("Call me Ishmael."), Line("Call me Ahab.")))
  mark = each(new_mark(:author), new_mark(:editor), ruled(:approved), ruled(:rejected))
  var before = in_proof()
  put_mark(edit before, mark)
  is_allowed = allows(before, role.name, state => {
    replace_text(edit state, [line])
    state.marks.remove(("moby", 1, "m1"))
  })

  expect is_allowed == (role is :editor and line == "Call me Ahab." and not mark.stands())
}

test "a replacement removes no rejected mark from another line, round or book" {
  (book, round) = each(("moby", 1), ("moby", 2), ("emma", 1))
  var before = in_proof()
  before.seats.put(("emma", "editor"), :editor)
  before.marks.put((book, round, "m1"), Private(book, ruled(:rejected)))
  put_proof(edit before, book, round)

  lines: Lines = [
    if (book, round) == ("moby", 1) { "Call me Ishmael." } else { "Loomings" },
    "Some",
  ]
  for is_removed in [false, true] {
    expect is_removed != allows(before, "editor", state => {
      replace_text(edit state, lines)
      if is_removed { state.marks.remove((book, round, "m1")) }
    })
  }
}

// ---- Corrections ----

test "two marks that overlap aren't both approved" {
  (first, second) = (each(markup.Verdict.all), each(markup.Verdict.all))
  is_allowed = first is :rejected or second is :rejected
  var before = marked()
  put_mark(edit before, new_mark(:author, "m2"))
  expect is_allowed == allows(before, "editor", state => {
    put_mark(edit state, ruled(first))
    put_mark(edit state, ruled(second, "m2"))
  })

  put_mark(edit before, ruled(first))
  expect is_allowed == allows(before, "editor", state => put_mark(edit state, ruled(second, "m2")))
}

test "a released proof's corrections never change" {
  expect not allows(released(), "author", state => revise(edit state, new_mark(:author, "m2")))
  expect not allows(released(), "author", state => {
    state.marks.remove(("moby", 1, "m1"))
    state.revisions.put(("moby", 1), 1)
  })

  expect not allows(released(), "editor", state => revise(edit state, ruled(:rejected)))
}

test "a released proof's marks change only with a new revision" {
  expect not allows(released(), "editor", state => put_mark(edit state, reclassified()))

  var before = released()
  revise(edit before, reclassified())
  expect not allows(before, "editor", state => state.revisions.put(("moby", 1), 0))
  expect not allows(before, "editor", state => state.revisions.remove(("moby", 1)))
}

// ---- Invoices ----

test "only the publisher issues invoices" {
  role = each(Role.all)
  expect allows(released(), role.name, issue_first) == (role is :publisher)
}

test "an invoice and its lines never change" {
  expect not allows(invoiced(), "publisher", state => put_invoice(edit state, 1, 0, 0))
  expect not allows(invoiced(), "publisher", state => state.invoices.remove(("moby", 1)))
  expect not allows(invoiced(), "publisher", state => state.snapshots.remove(("moby", 1, 1)))
  for (round, number) in [(1, 1), (2, 1), (1, 0), (1, 2)] {
    expect not allows(invoiced(), "publisher", state => put_snapshot(edit state, round, number, []))
  }
}

test "each invoice goes on from the total of the one before it" {
  expect allows(invoiced(), "publisher", state => put_invoice(edit state, 2, 0, -3))
  expect not allows(invoiced(), "publisher", state => put_invoice(edit state, 2, 0, 0))
  expect not allows(invoiced(), "publisher", state => put_invoice(edit state, 3, 0, -3))
  expect not allows(released(), "publisher", state => put_invoice(edit state, 0, 0, 0))
  expect not allows(released(), "publisher", state => put_invoice(edit state, 1, 0, 3))
}

test "a final invoice closes its book, and nothing else does" {
  (is_final, is_closed) = (each(false, true), each(false, true))
  expect (is_final == is_closed) == allows(released(), "publisher", state => {
    put_invoice(edit state, 1, 0, 0, is_final)
    if is_closed { state.closings.put("moby", Moment.epoch()) }
  })

  expect not allows(invoiced(), "publisher", state => state.closings.put("moby", Moment.epoch()))
}

test "a book isn't closed while it has an open proof" {
  expect not allows(marked(), "publisher", close)
}

test "a closed book's proofs, marks and invoices never change" {
  var closed = released()
  close(edit closed)
  expect not allows(closed, "editor", state => revise(edit state, reclassified()))
  expect not allows(closed, "publisher", state => put_invoice(edit state, 2, 0, 0, is_final: true))
  expect not allows(closed, "publisher", state => state.closings.remove("moby"))
  expect not allows(closed, "typesetter", state => upload(edit state, round: 2))
}

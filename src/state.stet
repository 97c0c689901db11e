// The stored data, and the rules that every change to it has to follow.
part lookups, mark_table, soundness

import error
import json { Json }
import server/private_rows { Private, Reader }
import server/saved_state { Tx }
import server/store
import ./accounts
import ./billing { Contract }
import ./ledger { Invoice, Snapshot }
import ./markup { Mark, Markup }
import ./ranges { Range }

// The role that sign-in gives the publisher. Everyone else has 0.
pub const publisher_rank = 1

// Each person has their own quota on each proof, so that nobody can use up another's.
const max_marks = 20_000
const max_mark_bytes = 16 << 20  // That's enough to rewrite all of the largest proof.

pub type Name = Text
  where not it.is_blank() and it.char_count() <= 300, "must be 1 to 300 characters"

// Someone who may work on books. They can't sign in while they have no token.
pub data Person { name: Name, token_hash: Text? }
pub data PersonIndexes { token: store.Index<Text> }

pub PersonIndexes is store.Indexes<Text, Person> {
  fn add_keys(edit self, _id: Text, person: Person) {
    if person.token_hash is some(hash) { @token.add_unique(hash) }
  }
}

pub data Book { title: Name, contract: Contract }

pub type Role = publisher | author | proofreader | editor | typesetter
pub Role is Json

// A seat is a person's role in one book. The publisher needs none.
pub type SeatRole = Role
  where it is not :publisher, "must be author, proofreader, editor or typesetter"

pub data SeatIndexes { person: store.Index<Text> }

pub SeatIndexes is store.Indexes<(Text, Text), SeatRole> {
  fn add_keys(edit self, key: (Text, Text), _role: SeatRole) { @person.add(key.1) }
}

pub type Line = Text
  where it.char_count() <= 1_000 and not it.has('\n') and not it.has('\r'),
    "must be one line, of up to 1,000 characters"

pub type Lines = List<Line> where 1 <= it.size <= 100_000, "must have 1 to 100,000 lines"

pub data Release { editor: Text, at: Moment }
pub Release is Json

// A proof's text is a row of its own, since it's large and is seldom written. Each replacement of
// it raises `version`.
pub data Proof { line_count: Size, uploaded_at: Moment, release: Release? = none, version: Int = 1 }
pub data ProofText { lines: Lines }

pub fn Proof.is_released(self) -> Bool { @release is not none }

// The owner of each `Private` row is its book, and only access.stet and the rules can look inside.
pub type State {
  pub people: store.Table<Text, Person, store.InMemory, PersonIndexes> = store.Table(),
  pub books: store.Table<Text, Private<Book>> = store.Table(),

  // By book and person.
  pub seats: store.Table<(Text, Text), SeatRole, store.InMemory, SeatIndexes> = store.Table(),

  // By book and round.
  pub proofs: store.Table<(Text, Int), Private<Proof>> = store.Table(),
  pub texts: store.Table<(Text, Int), Private<ProofText>> = store.Table(),

  // By book, round and id.
  pub marks: MarkTable = store.Table(),

  // By book and round. It goes up whenever one of the round's marks is reclassified.
  pub revisions: store.Table<(Text, Int), Int> = store.Table(),

  // By book and number.
  pub invoices: store.Table<(Text, Int), Private<Invoice>> = store.Table(),

  // By book, round and invoice's number.
  pub snapshots: store.Table<(Text, Int, Int), Private<Snapshot>> = store.Table(),

  // When each closed book was closed. It's apart from the invoices, since all may know of it.
  pub closings: store.Table<Text, Moment> = store.Table(),
}

pub State is store.Tables

pub const database = saved_state.Database<State>.new()

pub State is saved_state.Stored {
  // A token may be revoked while a request that used it is waiting to write.
  fn check_caller(self, user: saved_state.AppUser, _now: Moment) {
    hash = user.key_hash else return
    if @token_holder(hash) is none { fail error.new(401, code: "token_revoked") }
  }

  // This runs after every change, whichever route made it. If a rule is broken, nothing is saved.
  fn rules(before: State, after: State, edit tx: Tx) {
    // A new table won't compile until it's listed here.
    State { people, books, seats, proofs, texts, marks, revisions, invoices, snapshots, closings } =
      after

    staffing_is_same = people.all_changes(before.people, (_, _, _) => false)
      and books.all_changes(before.books, (_, _, _) => false)
      and seats.all_changes(before.seats, (_, _, _) => false)
    staffed_by_right = tx.role >= publisher_rank or staffing_is_same
    kept_staffed_by_right =
      tx.keeps_rule("only the publisher manages people, books and seats", staffed_by_right)
    proved require kept_staffed_by_right

    by_insider = proofs.all_changes(before.proofs, (key, _, _) => before.admits(tx, key.0))
      and texts.all_changes(before.texts, (key, _, _) => before.admits(tx, key.0))
      and marks.all_changes(before.marks, (key, _, _) => before.admits(tx, key.0))
    kept_by_insider = tx.keeps_rule("nobody changes a book that they don't work on", by_insider)
    proved require kept_by_insider

    same_contracts = books.all_old_rows(before.books, _ => false)
    kept_same_contracts = tx.keeps_rule("a contract never changes", same_contracts)
    proved require kept_same_contracts

    replaced_by_right = texts.all_changes(before.texts, ((book, round), old_row, new_row) => {
      if old_row is none { return true }
      proof = opened(before.proofs.get((book, round)), private_rows.read_as(book))
      new_row is not none
        and before.role_in(book, tx.user_id, tx.role) == :editor
        and proof?.is_released() == false
    })

    kept_replaced_by_right =
      tx.keeps_rule("only an editor replaces a text, and not once it's released", replaced_by_right)
    proved require kept_replaced_by_right

    same_marked_text = texts.all_changes(before.texts, ((book, round), old_row, new_row) => {
      reader = private_rows.read_as(book)
      text = new_row?.read(reader) else return true
      old_row is none
        or before.disturbed_marks(reader, round, text.lines)
          .all((id, _) => not marks.has((book, round, id)))
    })

    kept_same_marked_text =
      tx.keeps_rule("the lines that a mark touches never change", same_marked_text)
    proved require kept_same_marked_text

    // This goes by the version, since a replacement may leave the text as it is.
    removed_by_right = proofs.all_changes(before.proofs, ((book, round), _, _) => {
      if not is_replaced(before, after, book, round) { return true }
      reader = private_rows.read_as(book)
      disturbed = texts.read((book, round), row => {
        text = row.read(reader) else panic("a book owns its proofs")
        before.disturbed_marks(reader, round, text.lines)
      }) else return false

      marks.all_changes(before.marks, (key, _, new_row) => {
        new_row is not none
          or (key.0, key.1) != (book, round)
          or disturbed.get(key.2)?.stands() == false
      })
    })

    kept_removed_by_right = tx.keeps_rule(
      "a replacement removes only rejected marks whose lines it changes",
      removed_by_right,
    )
    proved require kept_removed_by_right

    // So a version stands for just one text.
    versioned = texts.all_changes(before.texts, ((book, round), _, _) => {
      after.version(book, round) == before.version(book, round) + 1
    })
      and proofs.all_changes(before.proofs, ((book, round), _, _) => {
        after.version(book, round) - before.version(book, round) is 0 | 1
      })

    kept_versioned = tx.keeps_rule("each new text is its proof's next version", versioned)
    proved require kept_versioned

    marked_on_version = marks.all_changes(before.marks, ((book, round, _), old_row, new_row) => {
      mark = opened(new_row, private_rows.read_as(book)) else return true
      old_row is not none or mark.proposal.version == after.version(book, round)
    })

    kept_marked_on_version =
      tx.keeps_rule("a mark is made only on the version that it names", marked_on_version)
    proved require kept_marked_on_version

    counted = texts.all_changes(before.texts, ((book, round), _, _) => {
      after.has_true_line_count(private_rows.read_as(book), round)
    })
      and proofs.all_changes(before.proofs, ((book, round), old_row, new_row) => {
        reader = private_rows.read_as(book)
        opened(old_row, reader)?.line_count == opened(new_row, reader)?.line_count
          or after.has_true_line_count(reader, round)
      })

    kept_counted = tx.keeps_rule("a proof's line count is the number of its lines", counted)
    proved require kept_counted

    // So only someone who may upload a proof can add a text.
    uploaded_together = texts.all_changes(
      before.texts,
      (key, was, _) => was is not none or (proofs.has(key) and not before.proofs.has(key)),
    ) and proofs.all_changes(before.proofs, (key, was, _) => was is not none or texts.has(key))
    kept_uploaded_together =
      tx.keeps_rule("a proof and its text are added together", uploaded_together)
    proved require kept_uploaded_together

    proofs_by_right = proofs.all_changes(before.proofs, ((book, _), old_row, new_row) => {
      reader = private_rows.read_as(book)
      role = before.role_in(book, tx.user_id, tx.role)
      may_change_proof(tx.user_id, role, opened(old_row, reader), opened(new_row, reader))
    })

    kept_proofs_by_right =
      tx.keeps_rule("only an editor releases a proof, and that's final", proofs_by_right)
    proved require kept_proofs_by_right

    rounds_in_turn = proofs.all_changes(before.proofs, ((book, round), old_row, _) => {
      if old_row is not none or round == 1 { return true }
      reader = private_rows.read_as(book)
      round > 1 and opened(before.proofs.get((book, round - 1)), reader)?.is_released() == true
    })

    kept_rounds_in_turn =
      tx.keeps_rule("a round starts only after the one before it is released", rounds_in_turn)
    proved require kept_rounds_in_turn

    released_when_settled = proofs.all_changes(before.proofs, ((book, round), _, new_row) => {
      reader = private_rows.read_as(book)
      opened(new_row, reader)?.is_released() == false
        or after.markup(reader, round)?.is_settled() == true
    })

    kept_released_when_settled =
      tx.keeps_rule("a proof isn't released while its marks overlap", released_when_settled)
    proved require kept_released_when_settled

    released_without_orphans = proofs.all_changes(before.proofs, ((book, round), _, new_row) => {
      reader = private_rows.read_as(book)
      opened(new_row, reader)?.is_released() == false
        or after.orphaned_alteration(reader, round) is none
    })

    kept_released_without_orphans = tx.keeps_rule(
      "a release approves only its book's authors' alterations",
      released_without_orphans,
    )
    proved require kept_released_without_orphans

    marked_by_right = marks.all_changes(before.marks, ((book, round, _), old_row, new_row) => {
      // There's a rule above for the marks that a replacement removes.
      if new_row is none and is_replaced(before, after, book, round) { return true }
      reader = private_rows.read_as(book)
      role = before.role_in(book, tx.user_id, tx.role)
      may_change_mark(tx.user_id, role, opened(old_row, reader), opened(new_row, reader))
    })

    kept_marked_by_right =
      tx.keeps_rule("each role changes only its own part of a mark", marked_by_right)
    proved require kept_marked_by_right

    marked_while_open = marks.all_changes(before.marks, ((book, round, _), old_row, new_row) => {
      reader = private_rows.read_as(book)
      opened(before.proofs.get((book, round)), reader)?.is_released() == false
        or is_same_correction(opened(old_row, reader), opened(new_row, reader))
    })

    kept_marked_while_open =
      tx.keeps_rule("a released proof's corrections never change", marked_while_open)
    proved require kept_marked_while_open

    // A mark's range never changes, and a new text is tested above, so this tests only new marks.
    marked_in_text = marks.all_changes(before.marks, ((book, round, _), old_row, new_row) => {
      reader = private_rows.read_as(book)
      mark = opened(new_row, reader) else return true
      old_row is not none or after.has_text_at(reader, round, mark.range())
    })

    kept_marked_in_text = tx.keeps_rule("a mark lies within its proof's text", marked_in_text)
    proved require kept_marked_in_text

    // Rivals are told apart by their ids.
    under_own_id = marks.all_changes(before.marks, ((book, _, id), old_row, new_row) => {
      reader = private_rows.read_as(book)
      mark = opened(new_row, reader) else return true
      mark.id == (opened(old_row, reader)?.id else id)
    })

    kept_under_own_id = tx.keeps_rule("a mark is stored under its own id", under_own_id)
    proved require kept_under_own_id

    approved_alone = marks.all_changes(before.marks, ((book, round, _), old_row, new_row) => {
      reader = private_rows.read_as(book)
      mark = opened(new_row, reader) else return true
      not mark.is_ruled_approved()
        or opened(old_row, reader)?.is_ruled_approved() == true
        or after.has_approved_rival(reader, round, mark) == false
    })

    kept_approved_alone =
      tx.keeps_rule("two marks that overlap aren't both approved", approved_alone)
    proved require kept_approved_alone

    // An invoice relies on this to use marks that it read before its change.
    revised = marks.all_changes(before.marks, ((book, round, _), _, _) => {
      opened(before.proofs.get((book, round)), private_rows.read_as(book))?.is_released() == false
        or after.revision(book, round) > before.revision(book, round)
    }) and revisions.all_changes(before.revisions, (_, was, now) => (now else 0) > (was else 0))

    kept_revised =
      tx.keeps_rule("a released proof's marks change only with a new revision", revised)
    proved require kept_revised

    same_invoices = invoices.all_old_rows(before.invoices, _ => false)
      and snapshots.all_changes(before.snapshots, ((book, _, number), old_row, _) => {
        old_row is none and invoices.has((book, number)) and not before.invoices.has((book, number))
      })

    kept_same_invoices = tx.keeps_rule("an invoice and its lines never change", same_invoices)
    proved require kept_same_invoices

    invoiced_by_right =
      invoices.all_changes(before.invoices, (_, _, _) => tx.role >= publisher_rank)
    kept_invoiced_by_right = tx.keeps_rule("only the publisher issues invoices", invoiced_by_right)
    proved require kept_invoiced_by_right

    invoices_add_up = invoices.all_changes(before.invoices, ((book, number), _, new_row) => {
      reader = private_rows.read_as(book)
      invoice = opened(new_row, reader) else return true
      if number == 1 { return invoice.amount == invoice.total }
      last = opened(before.invoices.get((book, number - 1)), reader) else return false
      invoice.amount == invoice.total - last.total
    })

    kept_invoices_add_up =
      tx.keeps_rule("each invoice goes on from the total of the one before it", invoices_add_up)
    proved require kept_invoices_add_up

    closed_by_final = invoices.all_changes(before.invoices, ((book, _), _, new_row) => {
      opened(new_row, private_rows.read_as(book))?.is_final == after.is_closed(book)
    })
      and closings.all_changes(before.closings, (book, _, _) => {
        next = (book, before.invoices.count_under(book) + 1)
        invoices.has(next) and not before.invoices.has(next)
      })

    kept_closed_by_final =
      tx.keeps_rule("a final invoice closes its book, and nothing else does", closed_by_final)
    proved require kept_closed_by_final

    closed_when_released = closings.all_changes(before.closings, (book, _, _) => {
      reader = private_rows.read_as(book)
      after.rounds(book)
        .all(round => opened(proofs.get((book, round)), reader)?.is_released() == true)
    })

    kept_closed_when_released =
      tx.keeps_rule("a book isn't closed while it has an open proof", closed_when_released)
    proved require kept_closed_when_released

    closed_for_good = closings.all_old_rows(before.closings, _ => false)
      and proofs.all_changes(before.proofs, (key, _, _) => not before.is_closed(key.0))
      and marks.all_changes(before.marks, (key, _, _) => not before.is_closed(key.0))
      and invoices.all_changes(before.invoices, (key, _, _) => not before.is_closed(key.0))
    kept_closed_for_good =
      tx.keeps_rule("a closed book's proofs, marks and invoices never change", closed_for_good)
    proved require kept_closed_for_good

    // A request may break this one, so it has a message, which is sent with a 409.
    within_quota = marks.all_changes(before.marks, ((book, round, _), old_row, _) => {
      old_row is not none or after.is_within_quota(book, round, tx.user_id)
    })

    tx.guard_rule(
      "a person's marks on a proof keep within their quota",
      within_quota,
      message: "You have too many marks on this proof, or too much text in them.",
    )

    // This leaves out the tests that break a rule on purpose. No route may skip it (package.stet).
    if not tx.skips_proof {
      prove if before.is_sound() { after.is_sound() } by { change_keeps_sound(before, after) }
      proved require if before.is_sound() { after.is_sound() }
      proved require if accounts.are_chained(before) { accounts.are_chained(after) }
      proved require accounts.issues_true_totals(before, after)
    }
  }
}

fn State.admits(self, tx: Tx, book: Str) -> Bool { @role_in(book, tx.user_id, tx.role) is not none }

// It's 0 until the proof is uploaded.
fn State.version(self, book: Str, round: Int) -> Int {
  opened(@proofs.get((book, round)), private_rows.read_as(book))?.version else 0
}

fn is_replaced(before: State, after: State, book: Str, round: Int) -> Bool {
  before.texts.has((book, round)) and after.version(book, round) != before.version(book, round)
}

fn State.is_within_quota(self, book: Str, round: Int, maker: Str) -> Bool {
  @marks.count_by(it => it.maker, (book, round, maker)) <= max_marks
    and @marks.sum_by(it => it.maker, (book, round, maker)) <= max_mark_bytes
}

// This doesn't use `opened`, which would copy all of the text.
fn State.has_text_at(self, reader: Reader, round: Int, range: Range) -> Bool {
  @texts.read(
    (reader.owner, round),
    row => row.read(reader) is some(text) and range.fits(text.lines),
  ) == true
}

fn State.has_true_line_count(self, reader: Reader, round: Int) -> Bool {
  proof = opened(@proofs.get((reader.owner, round)), reader) else return false
  @texts.read(
    (reader.owner, round),
    row => row.read(reader) is some(text) and text.lines.size == proof.line_count,
  ) == true
}

// A proof is uploaded, and then an editor may replace its text until they release it.
fn may_change_proof(person: Str, role: Role?, before: Proof?, after: Proof?) -> Bool {
  match (before, after) {
    (none, some(proof)) => role is some(:typesetter | :editor) and not proof.is_released()
    (some(was), some(now)) => role == :editor
      and not was.is_released()
      and (now.release is none or now.release?.editor == person)
    (_, none) => false
  }
}

// Whether this person may add, edit or remove a mark. None stands for a mark that isn't there.
fn may_change_mark(person: Str, role: Role?, before: Mark?, after: Mark?) -> Bool {
  match (before, after) {
    (none, some(mark)) => role is some(:author | :proofreader)
      and mark.proposal.maker == person
      and mark.proposal.is_by_author == (role == :author)
      and mark.kind == mark.proposal.marked_as
      and mark.reclassified_by is none
      and mark.ruling is none
    (some(mark), none) => mark.proposal.maker == person and mark.ruling is none
    (some(was), some(now)) =>
      role == :editor and now.proposal == was.proposal and is_signed_by(person, was, now)
    (none, none) => true
  }
}

// Whether any new ruling or kind has this editor's name on it.
fn is_signed_by(editor: Str, was: Mark, now: Mark) -> Bool {
  is_same_kind = now.kind == was.kind and now.reclassified_by == was.reclassified_by
  (now.ruling == was.ruling or now.ruling?.editor == editor)
    and (is_same_kind or now.reclassified_by == editor)
}

// Whether a mark asks the same of the typesetter as it did, as it does when it's reclassified.
fn is_same_correction(before: Mark?, after: Mark?) -> Bool {
  before?.proposal == after?.proposal and before?.ruling == after?.ruling
}

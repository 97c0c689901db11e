// The stored data. Every change to it has to pass `State.rules`, which runs the rules in rules/.
part lookups, mark_table, rules/books, rules/invoices, rules/marks, rules/proofs, soundness

import error
import json { Json }
import server/private_rows { Private, Reader }
import server/saved_state { Tx }
import server/store
import ./contracts { Contract }
import ./invoice_totals
import ./markup { Mark, Markup }
import ./ranges { Range }
import ./stored_invoices { Invoice, Snapshot }

// The role that sign-in gives the publisher. Everyone else has 0.
pub const publisher_rank = 1

pub type Name = Text
  where not it.is_blank() and it.char_count() <= 300, "must be 1 to 300 characters"

// Someone who may work on books. They can't sign in while they have no token.
pub data Person { name: Name, token_hash: Text? }
pub data PersonIndexes { token: store.Index<Text> }

pub PersonIndexes is store.Indexes<Text, Person> {
  fn add_keys(edit self, _id: Text, person: Person) {
    if person.token_hash is some(hash) { @token.add_unique(hash) }
  }
}

pub data Book { title: Name, contract: Contract }

pub type Role = publisher | author | proofreader | editor | typesetter
pub Role is Json

// A seat is a person's role in one book. The publisher needs none.
pub type SeatRole = Role
  where it is not :publisher, "must be author, proofreader, editor or typesetter"

pub data SeatIndexes { person: store.Index<Text> }

pub SeatIndexes is store.Indexes<(Text, Text), SeatRole> {
  fn add_keys(edit self, key: (Text, Text), _role: SeatRole) { @person.add(key.1) }
}

pub type Line = Text
  where it.char_count() <= 1_000 and not it.has('\n') and not it.has('\r'),
    "must be one line, of up to 1,000 characters"

pub type Lines = List<Line> where 1 <= it.size <= 100_000, "must have 1 to 100,000 lines"

pub data Release { editor: Text, at: Moment }
pub Release is Json

// A proof's text is a row of its own, since it's large and is seldom written. Each replacement of
// it raises `version`, which clients see. That has nothing to do with `State.revisions`.
pub data Proof { line_count: Size, uploaded_at: Moment, release: Release? = none, version: Int = 1 }
pub data ProofText { lines: Lines }

pub fn Proof.is_released(self) -> Bool { @release is not none }

// The owner of each `Private` row is its book, and only access.stet and the rules can look inside.
pub type State {
  pub people: store.Table<Text, Person, store.InMemory, PersonIndexes> = store.Table(),
  pub books: store.Table<Text, Private<Book>> = store.Table(),

  // By book and person.
  pub seats: store.Table<(Text, Text), SeatRole, store.InMemory, SeatIndexes> = store.Table(),

  // By book and round.
  pub proofs: store.Table<(Text, Int), Private<Proof>> = store.Table(),
  pub texts: store.Table<(Text, Int), Private<ProofText>> = store.Table(),

  // By book, round and id.
  pub marks: MarkTable = store.Table(),

  // By book and round. A round's revision counts how often its marks have been reclassified, so
  // that an invoice can tell whether what it read is out of date. No client sees it. It isn't the
  // proof's `version`, which counts its texts.
  pub revisions: store.Table<(Text, Int), Int> = store.Table(),

  // By book and number.
  pub invoices: store.Table<(Text, Int), Private<Invoice>> = store.Table(),

  // By book, round and invoice's number.
  pub snapshots: store.Table<(Text, Int, Int), Private<Snapshot>> = store.Table(),

  // When each closed book was closed. It's apart from the invoices, since all may know of it.
  pub closings: store.Table<Text, Moment> = store.Table(),
}

pub State is store.Tables

pub const database = saved_state.Database<State>.new()

pub State is saved_state.Stored {
  // A token may be revoked while a request that used it is waiting to write.
  fn check_caller(self, user: saved_state.AppUser, _now: Moment) {
    hash = user.key_hash else return
    if @token_holder(hash) is none { fail error.new(401, code: "token_revoked") }
  }

  // This runs after every change, whichever route made it. If a rule is broken, nothing is saved.
  fn rules(before: State, after: State, edit tx: Tx) {
    // A new table won't compile until it's listed here, as a reminder to give it rules.
    State {
      people: _,
      books: _,
      seats: _,
      proofs: _,
      texts: _,
      marks: _,
      revisions: _,
      invoices: _,
      snapshots: _,
      closings: _,
    } = after

    book_rules(before, after, edit tx)

    // On proofs.
    upload_rules(before, after, edit tx)
    replacement_rules(before, after, edit tx)
    release_rules(before, after, edit tx)

    // On marks.
    marking_rules(before, after, edit tx)
    removal_rules(before, after, edit tx)
    correction_rules(before, after, edit tx)

    invoice_rules(before, after, edit tx)

    // This leaves out the tests that break a rule on purpose. No route may skip it (package.stet).
    if not tx.skips_proof {
      prove if before.is_sound() { after.is_sound() } by { change_keeps_sound(before, after) }
      proved require if before.is_sound() { after.is_sound() }
      proved require if invoice_totals.are_chained(before) { invoice_totals.are_chained(after) }
      proved require invoice_totals.issues_true_totals(before, after)
    }
  }
}

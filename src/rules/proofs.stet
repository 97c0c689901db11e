// The rules on proofs and their texts: uploading, replacing and releasing.
part of state

fn upload_rules(before: State, after: State, edit tx: Tx) {
  State { proofs, texts, .. } = after

  // This covers each step of a proof's life, from its upload on.
  proofs_by_right = proofs.all_changes(before.proofs, ((book, _), old_row, new_row) => {
    reader = private_rows.read_as(book)
    role = before.role_in(book, tx.user_id, tx.role)
    may_change_proof(tx.user_id, role, opened(old_row, reader), opened(new_row, reader))
  })

  kept_proofs_by_right =
    tx.keeps_rule("only an editor releases a proof, and that's final", proofs_by_right)
  proved require kept_proofs_by_right

  // So only someone who may upload a proof can add a text.
  uploaded_together = texts.all_changes(
    before.texts,
    (key, was, _) => was is not none or (proofs.has(key) and not before.proofs.has(key)),
  ) and proofs.all_changes(before.proofs, (key, was, _) => was is not none or texts.has(key))
  kept_uploaded_together =
    tx.keeps_rule("a proof and its text are added together", uploaded_together)
  proved require kept_uploaded_together

  rounds_in_turn = proofs.all_changes(before.proofs, ((book, round), old_row, _) => {
    if old_row is not none or round == 1 { return true }
    reader = private_rows.read_as(book)
    round > 1 and opened(before.proofs.get((book, round - 1)), reader)?.is_released() == true
  })

  kept_rounds_in_turn =
    tx.keeps_rule("a round starts only after the one before it is released", rounds_in_turn)
  proved require kept_rounds_in_turn

  counted = texts.all_changes(before.texts, ((book, round), _, _) => {
    after.has_true_line_count(private_rows.read_as(book), round)
  })
    and proofs.all_changes(before.proofs, ((book, round), old_row, new_row) => {
      reader = private_rows.read_as(book)
      opened(old_row, reader)?.line_count == opened(new_row, reader)?.line_count
        or after.has_true_line_count(reader, round)
    })

  kept_counted = tx.keeps_rule("a proof's line count is the number of its lines", counted)
  proved require kept_counted
}

// A proof is uploaded, and then an editor may replace its text until they release it.
fn may_change_proof(person: Str, role: Role?, before: Proof?, after: Proof?) -> Bool {
  match (before, after) {
    (none, some(proof)) => role is some(:typesetter | :editor) and not proof.is_released()
    (some(was), some(now)) => role == :editor
      and not was.is_released()
      and (now.release is none or now.release?.editor == person)
    (_, none) => false
  }
}

fn State.has_true_line_count(self, reader: Reader, round: Int) -> Bool {
  proof = opened(@proofs.get((reader.owner, round)), reader) else return false
  @texts.read(
    (reader.owner, round),
    row => row.read(reader) is some(text) and text.lines.size == proof.line_count,
  ) == true
}

fn replacement_rules(before: State, after: State, edit tx: Tx) {
  State { proofs, texts, marks, .. } = after

  replaced_by_right = texts.all_changes(before.texts, ((book, round), old_row, new_row) => {
    if old_row is none { return true }
    proof = opened(before.proofs.get((book, round)), private_rows.read_as(book))
    new_row is not none
      and before.role_in(book, tx.user_id, tx.role) == :editor
      and proof?.is_released() == false
  })

  kept_replaced_by_right =
    tx.keeps_rule("only an editor replaces a text, and not once it's released", replaced_by_right)
  proved require kept_replaced_by_right

  // So a version stands for just one text.
  versioned = texts.all_changes(before.texts, ((book, round), _, _) => {
    after.version(book, round) == before.version(book, round) + 1
  })
    and proofs.all_changes(before.proofs, ((book, round), _, _) => {
      after.version(book, round) - before.version(book, round) is 0 | 1
    })

  kept_versioned = tx.keeps_rule("each new text is its proof's next version", versioned)
  proved require kept_versioned

  none_disturbed = texts.all_changes(before.texts, ((book, round), old_row, new_row) => {
    reader = private_rows.read_as(book)
    text = new_row?.read(reader) else return true
    old_row is none
      or before.disturbed_marks(reader, round, text.lines)
        .all((id, _) => not marks.has((book, round, id)))
  })

  kept_none_disturbed = tx.keeps_rule("the lines that a mark touches never change", none_disturbed)
  proved require kept_none_disturbed
}

// It's 0 until the proof is uploaded.
fn State.version(self, book: Str, round: Int) -> Int {
  opened(@proofs.get((book, round)), private_rows.read_as(book))?.version else 0
}

fn release_rules(before: State, after: State, edit tx: Tx) {
  State { proofs, .. } = after

  released_when_settled = proofs.all_changes(before.proofs, ((book, round), _, new_row) => {
    reader = private_rows.read_as(book)
    opened(new_row, reader)?.is_released() == false
      or after.markup(reader, round)?.is_settled() == true
  })

  kept_released_when_settled =
    tx.keeps_rule("a proof isn't released while its marks overlap", released_when_settled)
  proved require kept_released_when_settled

  released_without_orphans = proofs.all_changes(before.proofs, ((book, round), _, new_row) => {
    reader = private_rows.read_as(book)
    opened(new_row, reader)?.is_released() == false
      or after.orphaned_alteration(reader, round) is none
  })

  kept_released_without_orphans = tx.keeps_rule(
    "a release approves only its book's authors' alterations",
    released_without_orphans,
  )
  proved require kept_released_without_orphans
}

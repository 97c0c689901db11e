// The rules on marks: making and editing them, removing them, and keeping them once released.
part of state

fn marking_rules(before: State, after: State, edit tx: Tx) {
  State { marks, .. } = after

  marked_by_right = marks.all_changes(before.marks, ((book, _, _), old_row, new_row) => {
    reader = private_rows.read_as(book)
    mark = opened(new_row, reader) else return true
    role = before.role_in(book, tx.user_id, tx.role)
    was = opened(old_row, reader) else return may_add_mark(tx.user_id, role, mark)
    may_edit_mark(tx.user_id, role, was, mark)
  })

  kept_marked_by_right =
    tx.keeps_rule("each role changes only its own part of a mark", marked_by_right)
  proved require kept_marked_by_right

  // Rivals are told apart by their ids.
  under_own_id = marks.all_changes(before.marks, ((book, _, id), old_row, new_row) => {
    reader = private_rows.read_as(book)
    mark = opened(new_row, reader) else return true
    mark.id == (opened(old_row, reader)?.id else id)
  })

  kept_under_own_id = tx.keeps_rule("a mark is stored under its own id", under_own_id)
  proved require kept_under_own_id

  marked_on_version = marks.all_changes(before.marks, ((book, round, _), old_row, new_row) => {
    mark = opened(new_row, private_rows.read_as(book)) else return true
    old_row is not none or mark.proposal.version == after.version(book, round)
  })

  kept_marked_on_version =
    tx.keeps_rule("a mark is made only on the version that it names", marked_on_version)
  proved require kept_marked_on_version

  // A mark's range never changes, and `replacement_rules` keeps its lines, so this tests only new
  // marks.
  marked_in_text = marks.all_changes(before.marks, ((book, round, _), old_row, new_row) => {
    reader = private_rows.read_as(book)
    mark = opened(new_row, reader) else return true
    old_row is not none or after.has_text_at(reader, round, mark.range())
  })

  kept_marked_in_text = tx.keeps_rule("a mark lies within its proof's text", marked_in_text)
  proved require kept_marked_in_text

  // A request may break this one, so it has a message, which is sent with a 409.
  within_quota = marks.all_changes(before.marks, ((book, round, _), old_row, _) => {
    old_row is not none or after.is_within_quota(book, round, tx.user_id)
  })

  tx.guard_rule(
    "a person's marks on a proof keep within their quota",
    within_quota,
    message: "You have too many marks on this proof, or too much text in them.",
  )
}

fn may_add_mark(person: Str, role: Role?, mark: Mark) -> Bool {
  role is some(:author | :proofreader)
    and mark.proposal.maker == person
    and mark.proposal.is_by_author == (role == :author)
    and mark.kind == mark.proposal.marked_as
    and mark.reclassified_by is none
    and mark.ruling is none
}

fn may_edit_mark(person: Str, role: Role?, was: Mark, now: Mark) -> Bool {
  role == :editor and now.proposal == was.proposal and is_signed_by(person, was, now)
}

// Whether any new ruling or kind has this editor's name on it.
fn is_signed_by(editor: Str, was: Mark, now: Mark) -> Bool {
  is_same_kind = now.kind == was.kind and now.reclassified_by == was.reclassified_by
  (now.ruling == was.ruling or now.ruling?.editor == editor)
    and (is_same_kind or now.reclassified_by == editor)
}

// This doesn't use `opened`, which would copy all of the text.
fn State.has_text_at(self, reader: Reader, round: Int, range: Range) -> Bool {
  @texts.read(
    (reader.owner, round),
    row => row.read(reader) is some(text) and range.fits(text.lines),
  ) == true
}

// Each person has their own quota on each proof, so that nobody can use up another's.
const max_marks = 20_000
const max_mark_bytes = 16 << 20  // That's enough to rewrite all of the largest proof.

fn State.is_within_quota(self, book: Str, round: Int, maker: Str) -> Bool {
  @marks.count_by(it => it.maker, (book, round, maker)) <= max_marks
    and @marks.sum_by(it => it.maker, (book, round, maker)) <= max_mark_bytes
}

// A mark is either withdrawn, or removed along with the replacement of its proof's text.
fn removal_rules(before: State, after: State, edit tx: Tx) {
  State { proofs, marks, .. } = after

  // A replacement may remove a great many marks, so this goes through them only once.
  replaces_nothing = proofs.all_changes(before.proofs, ((book, round), _, _) => {
    not is_replaced(before, after, book, round)
  })

  removed_by_right = if replaces_nothing {
    marks.all_changes(before.marks, (key, old_row, new_row) => {
      new_row is not none or is_withdrawn_or_replaced(before, after, tx.user_id, key, old_row)
    })
  } else {
    proofs.all_changes(before.proofs, ((book, round), _, _) => {
      not is_replaced(before, after, book, round)
        or replacement_removes_by_right(before, after, tx.user_id, book, round)
    })
  }

  kept_removed_by_right = tx.keeps_rule(
    "a mark is removed only by its maker, or once it's rejected and its lines change",
    removed_by_right,
  )
  proved require kept_removed_by_right
}

// Only its maker withdraws a mark, and not once it's ruled on.
fn is_withdrawn_or_replaced(
  before: State,
  after: State,
  person: Str,
  key: (Text, Int, Text),
  row: Private<Mark>?,
) -> Bool {
  if is_replaced(before, after, key.0, key.1) { return true }
  mark = opened(row, private_rows.read_as(key.0)) else return true
  mark.proposal.maker == person and mark.ruling is none
}

// Of this proof's marks, only rejected ones that its new text disturbs may go. Another proof's has
// to be withdrawn, unless that text is replaced too.
fn replacement_removes_by_right(
  before: State,
  after: State,
  person: Str,
  book: Str,
  round: Int,
) -> Bool {
  reader = private_rows.read_as(book)
  disturbed = after.texts.read((book, round), row => {
    before.disturbed_marks(reader, round, contents(row, reader).lines)
  }) else return false

  after.marks.all_changes(before.marks, (key, old_row, new_row) => {
    if new_row is not none { return true }
    if (key.0, key.1) == (book, round) { return disturbed.get(key.2)?.stands() == false }
    is_withdrawn_or_replaced(before, after, person, key, old_row)
  })
}

// This goes by the version, since a replacement may leave the text as it is.
fn is_replaced(before: State, after: State, book: Str, round: Int) -> Bool {
  before.texts.has((book, round)) and after.version(book, round) != before.version(book, round)
}

fn correction_rules(before: State, after: State, edit tx: Tx) {
  State { marks, revisions, .. } = after

  approved_alone = marks.all_changes(before.marks, ((book, round, _), old_row, new_row) => {
    reader = private_rows.read_as(book)
    mark = opened(new_row, reader) else return true
    not mark.is_ruled_approved()
      or opened(old_row, reader)?.is_ruled_approved() == true
      or after.has_approved_rival(reader, round, mark) == false
  })

  kept_approved_alone = tx.keeps_rule("two marks that overlap aren't both approved", approved_alone)
  proved require kept_approved_alone

  marked_while_open = marks.all_changes(before.marks, ((book, round, _), old_row, new_row) => {
    reader = private_rows.read_as(book)
    opened(before.proofs.get((book, round)), reader)?.is_released() == false
      or is_same_correction(opened(old_row, reader), opened(new_row, reader))
  })

  kept_marked_while_open =
    tx.keeps_rule("a released proof's corrections never change", marked_while_open)
  proved require kept_marked_while_open

  // An invoice relies on this to use marks that it read before its change.
  revised = marks.all_changes(before.marks, ((book, round, _), _, _) => {
    opened(before.proofs.get((book, round)), private_rows.read_as(book))?.is_released() == false
      or after.revision(book, round) > before.revision(book, round)
  }) and revisions.all_changes(before.revisions, (_, was, now) => (now else 0) > (was else 0))

  kept_revised = tx.keeps_rule("a released proof's marks change only with a new revision", revised)
  proved require kept_revised
}

// Whether a mark asks the same of the typesetter as it did, as it does when it's reclassified.
fn is_same_correction(before: Mark?, after: Mark?) -> Bool {
  before?.proposal == after?.proposal and before?.ruling == after?.ruling
}

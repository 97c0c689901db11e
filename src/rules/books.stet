// The rules on books, and on who works on them.
part of state

fn book_rules(before: State, after: State, edit tx: Tx) {
  State { people, books, seats, proofs, texts, marks, .. } = after

  staffing_is_same = people.all_changes(before.people, (_, _, _) => false)
    and books.all_changes(before.books, (_, _, _) => false)
    and seats.all_changes(before.seats, (_, _, _) => false)
  staffed_by_right = tx.role >= publisher_rank or staffing_is_same
  kept_staffed_by_right =
    tx.keeps_rule("only the publisher manages people, books and seats", staffed_by_right)
  proved require kept_staffed_by_right

  same_contracts = books.all_old_rows(before.books, _ => false)
  kept_same_contracts = tx.keeps_rule("a contract never changes", same_contracts)
  proved require kept_same_contracts

  by_insider = proofs.all_changes(before.proofs, (key, _, _) => before.admits(tx, key.0))
    and texts.all_changes(before.texts, (key, _, _) => before.admits(tx, key.0))
    and marks.all_changes(before.marks, (key, _, _) => before.admits(tx, key.0))
  kept_by_insider = tx.keeps_rule("nobody changes a book that they don't work on", by_insider)
  proved require kept_by_insider
}

fn State.admits(self, tx: Tx, book: Str) -> Bool { @role_in(book, tx.user_id, tx.role) is not none }

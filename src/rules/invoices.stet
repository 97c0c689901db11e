// The rules on invoices, and on closing a book with its final one.
part of state

fn invoice_rules(before: State, after: State, edit tx: Tx) {
  State { proofs, marks, invoices, snapshots, closings, .. } = after

  invoiced_by_right = invoices.all_changes(before.invoices, (_, _, _) => tx.role >= publisher_rank)
  kept_invoiced_by_right = tx.keeps_rule("only the publisher issues invoices", invoiced_by_right)
  proved require kept_invoiced_by_right

  same_invoices = invoices.all_old_rows(before.invoices, _ => false)
    and snapshots.all_changes(before.snapshots, ((book, _, number), old_row, _) => {
      old_row is none and invoices.has((book, number)) and not before.invoices.has((book, number))
    })

  kept_same_invoices = tx.keeps_rule("an invoice and its lines never change", same_invoices)
  proved require kept_same_invoices

  invoices_add_up = invoices.all_changes(before.invoices, ((book, number), _, new_row) => {
    reader = private_rows.read_as(book)
    invoice = opened(new_row, reader) else return true
    if number == 1 { return invoice.amount == invoice.total }
    last = opened(before.invoices.get((book, number - 1)), reader) else return false
    invoice.amount == invoice.total - last.total
  })

  kept_invoices_add_up =
    tx.keeps_rule("each invoice goes on from the total of the one before it", invoices_add_up)
  proved require kept_invoices_add_up

  closed_by_final = invoices.all_changes(before.invoices, ((book, _), _, new_row) => {
    opened(new_row, private_rows.read_as(book))?.is_final == after.is_closed(book)
  })
    and closings.all_changes(before.closings, (book, _, _) => {
      next = (book, before.invoices.count_under(book) + 1)
      invoices.has(next) and not before.invoices.has(next)
    })

  kept_closed_by_final =
    tx.keeps_rule("a final invoice closes its book, and nothing else does", closed_by_final)
  proved require kept_closed_by_final

  closed_when_released = closings.all_changes(before.closings, (book, _, _) => {
    reader = private_rows.read_as(book)
    after.rounds(book)
      .all(round => opened(proofs.get((book, round)), reader)?.is_released() == true)
  })

  kept_closed_when_released =
    tx.keeps_rule("a book isn't closed while it has an open proof", closed_when_released)
  proved require kept_closed_when_released

  closed_for_good = closings.all_old_rows(before.closings, _ => false)
    and proofs.all_changes(before.proofs, (key, _, _) => not before.is_closed(key.0))
    and marks.all_changes(before.marks, (key, _, _) => not before.is_closed(key.0))
    and invoices.all_changes(before.invoices, (key, _, _) => not before.is_closed(key.0))
  kept_closed_for_good =
    tx.keeps_rule("a closed book's proofs, marks and invoices never change", closed_for_good)
  proved require kept_closed_for_good
}

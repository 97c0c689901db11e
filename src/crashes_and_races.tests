// Tests of the whole desk through crashes and disk faults, and with several callers at once.
import tasks
import server/scenarios { Reply }
import ./scenes {
  add_mark, approve, lines_of, mark_body, money, open_book, put_lines, reclassify, reject, release,
  span, TestBook, with_server,
}

with scenarios

const page: List<Text> = ["ab", "cd", "ef", "gh"]

fn alter_line(book: TestBook, proof: Str, line: Int) -> Reply {
  author = book.author.with_header("idempotency-key", "line-{line}")
  author.post("{proof}/marks", mark_body(:alteration, span(line, 0, line, 2)))
}

// `simulate` runs this many times, with a crash, a power loss or a disk fault at each step in turn.
test "whatever fails, an acknowledged mark is kept and a retry doesn't make it twice" {
  set_time_limit(5m)
  with_server(() => {
    book = open_book("moby")
    proof = book.upload(page)
    replies = simulate(() => tasks.map_index(3, i => alter_line(book, proof, i + 1)))

    saved = book.author.get("{proof}/marks")
    for reply in replies {
      if reply.end is :status(201) { expect saved.contains(reply.text_at("id")) }
    }

    for line in 1..=3 { expect alter_line(book, proof, line).status() == 201 }
    expect book.author.get("{proof}/marks").int_at("items.size") == 3
  })
}

test "whatever fails, a release reaches both the typesetter and the bill, or neither" {
  set_time_limit(5m)
  with_server(() => {
    book = open_book("moby")
    proof = book.upload(page)
    _ = add_mark(book.author, proof, :alteration, span(1, 0, 3, 1))
    reply = simulate(() => release(book.editor, proof))

    is_collected = book.typesetter.get("{proof}/corrections").status() == 200
    if reply.end is :status(200) { expect is_collected }
    expect book.bill().json_at("amount") == if is_collected { "1.50" } else { "0.00" }
  })
}

test "whatever fails, a replacement happens whole or not at all" {
  set_time_limit(5m)
  with_server(() => {
    book = open_book("moby")
    proof = book.upload(["Wrong"])
    rejected = add_mark(book.proofreader, proof, :fix, span(1, 0, 1, 5))
    _ = reject(book.editor, rejected)
    reply = simulate(() => put_lines(book.editor, proof, page))

    lines = lines_of(book.author, proof)
    expect lines == page or (lines == ["Wrong"] and reply.end is not :status(200))
    listed = book.author.get("{book.path}/proofs")
    expect listed.int_at("items.0.line_count") == lines.size
    expect listed.int_at("items.0.version") == if lines == page { 2 } else { 1 }
    expect book.editor.get(rejected).status() == if lines == page { 404 } else { 200 }
  })
}

test "a rejected mark is either approved or removed, when editors try both at once" {
  with_server(() => {
    book = open_book("moby")
    proof = book.upload(["Wrong"])
    other = book.seat("other editor", :editor).client
    mark = add_mark(book.proofreader, proof, :fix, span(1, 0, 1, 5))
    _ = reject(book.editor, mark)
    statuses = simulate(only: [], () => tasks.map_index(2, i => {
      if i == 0 {
        put_lines(book.editor, proof, page).status()
      } else {
        approve(other, mark).status()
      }
    }))

    expect statuses == [200, 404] or statuses == [409, 200]
  })
}

test "a replacement that races a mark or a release doesn't change the text that it was made on" {
  set_time_limit(5m)
  is_release = each(false, true)
  with_server(() => {
    book = open_book("moby")
    proof = book.upload(["Wrong"])
    replies = simulate(() => tasks.map_index(2, i => {
      if i == 0 { return put_lines(book.editor, proof, page) }
      if is_release { release(book.editor, proof) } else { alter_line(book, proof, 1) }
    }))

    lines = lines_of(book.author, proof)
    if replies[0].end is :status(200) { expect lines == page }
    if replies[1].end is :status(200) { expect replies[1].int_at("line_count") == lines.size }
    if replies[1].end is :status(201) { expect replies[1].text_at("excerpt") == "Wr" }
    if book.author.get("{proof}/marks").int_at("items.size") > 0 { expect lines == ["Wrong"] }
    if replies[1].end is :status(201) { expect lines == ["Wrong"] }
  })
}

test "whatever fails, and whoever acts at once, a closed book's invoices add up to its bill" {
  set_time_limit(5m)
  with_server(() => {
    book = open_book("moby")
    proof = book.upload(page)
    _ = add_mark(book.author, proof, :alteration, span(1, 0, 3, 1))
    disputed = add_mark(book.author, proof, :alteration, span(4, 0, 4, 1))
    _ = release(book.editor, proof)
    replies = simulate(() => tasks.map_index(3, i => match i {
      0 => reclassify(book.editor, disputed, :fix)
      1 => book.invoice()
      else => book.close()
    }))

    _ = book.close()
    listed = book.author.get("{book.path}/invoices")
    for reply in replies {
      if reply.end is :status(201) { expect listed.contains(reply.body) }
    }

    count = listed.int_at("items.size")
    var cents = 0
    for i in 0..count {
      cents += listed.json_at("items.{i}.amount").replace(".", "").to_int() else panic("it's money")
      expect listed.json_at("items.{i}.final") == "{i == count - 1}"
    }

    expect book.bill().json_at("amount") == money(cents)
  })
}

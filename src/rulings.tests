import tasks
import server/scenarios { checkpoint }
import ./scenes { add_mark, approve, open_book, publisher, reject, span, with_server }

with scenarios

test "an overlap is listed until an editor has rejected one side of it" {
  with_server(() => {
    book = open_book("moby")
    proof = book.upload(["Call me Ishmeal."])
    altered = add_mark(book.author, proof, :alteration, span(1, 5, 1, 15))
    fixed = add_mark(book.proofreader, proof, :fix, span(1, 8, 1, 16))
    _ = add_mark(book.proofreader, proof, :fix, span(1, 0, 1, 5))

    overlaps = book.editor.get("{proof}/overlaps")
    expect overlaps.int_at("items.size") == 1 and overlaps.int_at("items.0.marks.size") == 2
    expect overlaps.json_at("items.0.range") == json.encode(span(1, 5, 1, 16))
    expect overlaps.text_at("items.0.excerpt") == "me Ishmeal."
    expect altered.ends_with(overlaps.text_at("items.0.marks.0"))
    expect book.typesetter.get("{proof}/overlaps").status() == 403

    expect approve(book.editor, altered).text_at("status") == "approved"
    expect book.editor.get("{proof}/overlaps").int_at("items.size") == 1
    expect reject(book.editor, fixed).text_at("status") == "rejected"
    expect book.editor.get("{proof}/overlaps").int_at("items.size") == 0
  })
}

test "an editor can change their mind, but can't approve both sides of an overlap" {
  with_server(() => {
    book = open_book("moby")
    proof = book.upload(["Call me"])
    first = add_mark(book.author, proof, :fix, span(1, 0, 1, 4))
    second = add_mark(book.author, proof, :fix, span(1, 2, 1, 6))
    for _ in 0..2 { expect approve(book.editor, first).status() == 200 }
    expect approve(book.editor, second).text_at("error") == "overlaps"
    expect reject(book.editor, first).status() == 200
    expect approve(book.editor, second).status() == 200
    expect approve(book.editor, first).text_at("error") == "overlaps"
  })
}

test "only an editor rules, and a mark that's been ruled on can't be withdrawn" {
  with_server(() => {
    book = open_book("moby")
    path = add_mark(book.author, book.upload(["Call me"]), :fix, span(1, 0, 1, 4))
    for client in [book.author, book.proofreader, book.typesetter, publisher()] {
      expect approve(client, path).status() == 403
    }

    expect book.author.get(path).text_at("status") == "pending"
    _ = book.editor.put("{path}/ruling", `{"verdict":"rejected","note":"stet"}`)
    expect book.author.get(path).text_at("ruling.note") == "stet"
    expect book.author.delete(path).text_at("error") == "ruled_on"
  })
}

test "when two editors approve rival marks at once, only one succeeds" {
  with_server(() => {
    book = open_book("moby")
    proof = book.upload(["Call me"])
    editors = [book.editor, book.seat("second editor", :editor).client]
    rivals = List.filled_by(2, _ => add_mark(book.author, proof, :fix, span(1, 0, 1, 4)))
    statuses =
      simulate(only: [], () => tasks.map_index(2, i => approve(editors[i], rivals[i]).status()))
    expect statuses.sorted() == [200, 409]
  })
}

test "the log says who made a ruling that has since been overruled" {
  with_server(() => {
    book = open_book("moby")
    path = add_mark(book.author, book.upload(["Call me"]), :fix, span(1, 0, 1, 4))
    (other, since) = (book.seat("other editor", :editor), checkpoint())
    id = approve(other.client, path).text_at("id")
    expect reject(book.editor, path).status() == 200
    expect since.log_lines().count(line => line.contains(id) and line.contains(other.id)) == 1
  })
}

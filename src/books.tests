import server/scenarios
import ./scenes { hire, open_book, publisher, with_server }

with scenarios

test "everyone on a book sees it, and only its author and editor see the contract" {
  with_server(() => {
    book = open_book("moby")
    for client in [publisher(), book.author, book.editor] {
      expect client.get(book.path).json_at("contract") == `{"free_lines":2,"price_per_line":1.50}`
    }

    for client in [book.proofreader, book.typesetter] {
      expect client.get(book.path).text_at("title") == "moby"
      expect not client.get(book.path).contains("contract")
      expect not client.get("/books").contains("contract")
    }

    expect book.author.get("{book.path}/people").int_at("items.size") == 4
  })
}

test "a person sees a book only while they have a seat in it" {
  with_server(() => {
    (book, _, ann) = (open_book("moby"), open_book("emma"), hire("ann"))
    seat = "{book.path}/people/{ann.id}"
    expect ann.client.get(book.path).status() == 404

    expect publisher().put(seat, `{"role":"editor"}`).status() == 204
    expect ann.client.get("/books").int_at("items.size") == 1
    expect ann.client.get("/books").text_at("items.0.your_role") == "editor"
    expect publisher().get("/books").int_at("items.size") == 2

    expect publisher().delete(seat).status() == 204
    expect ann.client.get(book.path).status() == 404
    expect ann.client.get("/books").int_at("items.size") == 0
  })
}

test "a seat needs a real book, a real person and one of the four roles" {
  with_server(() => {
    (book, ann) = (open_book("moby"), hire("ann"))
    expect publisher().put("{book.path}/people/{ann.id}", `{"role":"publisher"}`).status() == 400
    expect publisher().put("{book.path}/people/nobody", `{"role":"editor"}`).status() == 404
    expect publisher().put("/books/nothing/people/{ann.id}", `{"role":"editor"}`).status() == 404
  })
}

test "a contract can't have a negative term, or a fraction of a cent" {
  with_server(() => {
    for (free_lines, price) in [("-1", "1"), ("1", "-1"), ("1", "0.005")] {
      contract = "\{\"free_lines\":{free_lines},\"price_per_line\":{price}}"
      expect publisher().post("/books", "\{\"title\":\"Moby\",\"contract\":{contract}}").status()
        == 400
    }
  })
}

import tasks
import server/scenarios { set_disk_fault, wait }
import ./scenes { hire, open_book, publisher, release, with_server }

with scenarios

test "a proof's lines are numbered from 1, and read a page at a time" {
  with_server(() => {
    book = open_book("moby")
    proof = book.upload(["Call me", "", "Ishmael."])
    expect book.author.get("{book.path}/proofs").int_at("items.0.line_count") == 3

    first = book.proofreader.get("{proof}/lines?limit=2")
    expect first.json_at("items") == `[{"line":1,"text":"Call me"},{"line":2,"text":""}]`
    last = book.proofreader.get("{proof}/lines?limit=2&from={first.int_at("next")}")
    expect last.body == `{"version":1,"items":[{"line":3,"text":"Ishmael."}],"next":null}`
    expect book.author.get("{proof}/lines?from={Int.max_value()}").int_at("items.size") == 0
    expect book.author.get("{book.path}/proofs/2/lines").status() == 404
  })
}

test "only a typesetter or an editor uploads a proof, and one at a time" {
  with_server(() => {
    book = open_book("moby")
    (path, body) = ("{book.path}/proofs", `{"lines":["Call me"]}`)
    for client in [book.author, book.proofreader, publisher()] {
      expect client.post(path, body).status() == 403
    }

    expect book.editor.post(path, body).status() == 201
    expect book.typesetter.post(path, body).text_at("error") == "still_open"
  })
}

// Only the typesetter is told what's wrong with the body, so nobody else's was parsed.
test "an upload isn't parsed for someone who may not make it" {
  with_server(() => {
    book = open_book("moby")
    (path, body) = ("{book.path}/proofs", `{"lines":["\n"]}`)
    expect hire("outsider").client.post(path, body).status() == 404
    expect book.author.post(path, body).status() == 403
    expect book.typesetter.post(path, body).status() == 400
  })
}

// The removal is still being saved when the upload arrives, so only the upload's change sees it.
test "an upload is refused if its sender has just lost their seat or token" {
  loses_token = each(false, true)
  with_server(() => {
    book = open_book("moby")
    sender = book.seat("sender", :typesetter)
    (token, seat) = ("/people/{sender.id}/token", "{book.path}/people/{sender.id}")
    set_disk_fault(:slow(1s))
    replies = tasks.map_index(2, i => {
      if i == 0 {
        return publisher().delete(if loses_token { token } else { seat })
      }

      wait(100ms)
      sender.client.post("{book.path}/proofs", `{"lines":["Call me"]}`)
    })

    expect replies[0].status() == 204
    expect replies[1].text_at("error") == if loses_token { "token_revoked" } else { "not_found" }
    expect book.editor.get("{book.path}/proofs").int_at("items.size") == 0
  })
}

test "a proof needs a line, and a line can't hold a line break" {
  with_server(() => {
    book = open_book("moby")
    for body in [`{"lines":[]}`, `{"lines":["a\nb"]}`, `{"lines":["a\r"]}`] {
      expect book.typesetter.post("{book.path}/proofs", body).status() == 400
    }
  })
}

test "a book has at most 50 rounds" {
  with_server(() => {
    book = open_book("moby")
    for _ in 0..50 {
      expect release(book.editor, book.upload(["Call me"])).status() == 200
    }

    expect book.typesetter.post("{book.path}/proofs", `{"lines":["a"]}`).text_at("error")
      == "too_many"
  })
}

// What the routes and the rules look up in the stored data.
part of state

// Borrows what's in a row that was found under the id of the reader's book.
pub fn contents<T>(row: Private<T>, reader: Reader) -> read T {
  row.read(reader) else panic("a book owns the rows under its id")
}

// A copy of the same, for a row that may not be there.
pub fn opened<T: Copy + Owned>(row: Private<T>?, reader: Reader) -> T? {
  stored = try row
  contents(stored, reader)
}

pub fn State.token_holder(self, hash: Str) -> Text? { @people.find(it => it.token, hash)?.0 }

pub fn State.role_in(self, book: Str, person: Str, rank: Int) -> Role? {
  claim if rank < publisher_rank { result == @seats.row((book, person)) }
  claim if rank >= publisher_rank { result is none | some(:publisher) }

  if rank >= publisher_rank {
    return if @books.has(book) { :publisher } else { none }
  }

  try @seats.get((book, person))
}

// How often the round's marks have been reclassified.
pub fn State.revision(self, book: Str, round: Int) -> Int { @revisions.get((book, round)) else 0 }

pub fn State.is_closed(self, book: Str) -> Bool { @closings.has(book) }

// The rounds of a book's proofs, from first to last.
pub fn State.rounds(self, book: Str) -> List<Int> {
  claim every round: Int {
    result.has(round) == (@proofs.row((book, round)) is not none)
  }

  claim every i in 0..result.size {
    every j in i + 1..result.size { result[i] < result[j] }
  }

  @proofs.all().under(book).keys().map(key => key.1)
}

// All of the marks on one proof of the reader's book, or none if it has no such round.
pub fn State.markup(self, reader: Reader, round: Int) -> Markup? {
  // The rules and the routes both call this, so they'd agree on a mistake in it.
  claim (result is none) == (@proofs.row((reader.owner, round)) is none)
  claim if result is some(found) {
    found.is_released == @is_released(reader, round)
      and are_all_of(found.marks, @marks, reader, round)
  }

  proof = try opened(@proofs.get((reader.owner, round)), reader)
  Markup { marks: gather(@marks, reader, round), is_released: proof.is_released() }
}

// It's none if the book has no such round.
pub fn State.has_approved_rival(self, reader: Reader, round: Int, mark: Mark) -> Bool? {
  claim (result is none) == (@proofs.row((reader.owner, round)) is none)
  claim if result is some(found) {
    found == any id: Text {
      mark_at(@marks, reader, round, id) is some(other)
        and other.id != mark.id
        and other.is_ruled_approved()
        and other.range().overlaps(mark.range())
    }
  }

  @markup(reader, round)?.has_approved_rival(mark)
}

// An alteration that no editor has ruled on, and whose maker isn't now one of the book's authors.
pub fn State.orphaned_alteration(self, reader: Reader, round: Int) -> Mark? {
  claim if result is some(found) {
    any id: Text { mark_at(@marks, reader, round, id) == found }
  }

  claim if result is some(found) { @is_orphaned(reader.owner, found) }
  claim if result is none {
    every id: Text {
      if mark_at(@marks, reader, round, id) is some(mark) { not @is_orphaned(reader.owner, mark) }
    }
  }

  gather(@marks, reader, round).first_where(mark => @is_orphaned(reader.owner, mark))
}

fn State.is_orphaned(self, book: Str, mark: Mark) -> Bool {
  // The rules and the release both call this, so they'd agree on a mistake in it.
  spec is_authors = @role_in(book, mark.proposal.maker, 0) == :author
  claim result == (mark.status(false) is :pending and mark.kind is not :fix and not is_authors)

  mark.kind is :alteration
    and mark.ruling is none
    and @seats.get((book, mark.proposal.maker)) != :author
}

// The marks that `lines` would disturb if it replaced the proof's text, by id.
pub fn State.disturbed_marks(self, reader: Reader, round: Int, lines: [Line]) -> Map<Text, Mark> {
  claim if @texts.row((reader.owner, round))?.read(reader) is some(was) {
    every id: Text {
      mark = mark_at(@marks, reader, round, id)
      result.get(id)
        == if mark?.range().is_disturbed(was.lines, lines) == true { mark } else { none }
    }
  }

  changed = @texts.read((reader.owner, round), row => {
    ranges.changed_lines(contents(row, reader).lines, lines)
  })

  marks_touching(@marks, reader, round, changed else panic("a proof has a text"))
}

pub spec fn State.is_released(self, reader: Reader, round: Int) -> Bool {
  @proofs.row((reader.owner, round))?.read(reader) is some(proof) and proof.release is not none
}

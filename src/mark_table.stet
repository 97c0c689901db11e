// The table of marks, and gathering one proof's marks from it.
part of state

pub type MarkTable = store.Table<(Text, Int, Text), Private<Mark>, store.InMemory, MarkIndexes>

// By book, round and maker. The amount is the bytes of text that a mark holds.
pub data MarkIndexes { maker: store.Index<(Text, Int, Text)> }

pub MarkIndexes is store.Indexes<(Text, Int, Text), Private<Mark>> {
  fn add_keys(edit self, key: (Text, Int, Text), stored: Private<Mark>) {
    proposal = stored.read_for_index(@maker).proposal
    bytes = proposal.replacement.size + proposal.note.size
    @maker.add_amount((key.0, key.1, proposal.maker), bytes)
  }
}

pub spec fn mark_at(table: MarkTable, reader: Reader, round: Int, id: Str) -> Mark? {
  table.row((reader.owner, round, id))?.read(reader)
}

// A rule on the stored data keeps this true.
spec fn has_true_ids(table: MarkTable, reader: Reader, round: Int) -> Bool {
  every id: Text {
    if mark_at(table, reader, round, id) is some(mark) { mark.id == id }
  }
}

// Whether `marks` misses none of the proof's marks, has no others, and has none twice.
pub spec fn are_all_of(marks: [Mark], table: MarkTable, reader: Reader, round: Int) -> Bool {
  misses_none = every id: Text {
    if table.row((reader.owner, round, id)) is some(row) {
      any mark in marks { row.read(reader) == mark }
    }
  }

  has_no_others = every mark in marks {
    any id: Text { mark_at(table, reader, round, id) == mark }
  }

  has_none_twice = not has_true_ids(table, reader, round) or marks.all_distinct(mark => mark.id)
  misses_none and has_no_others and has_none_twice
}

type MarkRows = store.Iter<(Text, Int, Text), Private<Mark>>
type MarkRow = store.IterRow<(Text, Int, Text), Private<Mark>>

// One proof's rows, in the order of their ids.
inline fn rows_of(table: MarkTable, reader: Reader, round: Int) -> MarkRows {
  table.all().under((reader.owner, round))
}

inline fn mark_in(row: MarkRow, reader: Reader) -> Mark {
  row.read(stored => copy contents(stored, reader))
}

// This is given just the table, so that a proof knows that no change to another one affects it.
fn gather(table: MarkTable, reader: Reader, round: Int) -> List<Mark> {
  claim are_all_of(result, table, reader, round)
  claim if has_true_ids(table, reader, round) { result.strictly_sorted((a, b) => a.id < b.id) }

  var marks = List<Mark>()
  spec var ids = List<Text>()
  for row in rows_of(table, reader, round) {
    invariant ids.size == marks.size
    invariant every i in 0..ids.size { mark_at(table, reader, round, ids[i]) == marks[i] }
    invariant every i in 0..ids.size { not _rest.rows_left().has((reader.owner, round, ids[i])) }
    invariant every i in 0..ids.size {
      every j in i + 1..ids.size { ids[i] < ids[j] }
    }

    invariant every i in 0..ids.size {
      every id: Text {
        if _rest.rows_left().has((reader.owner, round, id)) { ids[i] < id }
      }
    }

    invariant every id: Text {
      if table.row((reader.owner, round, id)) is not none {
        ids.has(id) or _rest.rows_left().has((reader.owner, round, id))
      }
    }

    marks.push(mark_in(row, reader))
    spec ids = ids + [row.key().2]
  }

  marks
}

// The proof's marks that touch any of these lines, by id. This can't filter what `gather` finds,
// since it needs their rows' keys, and reading every key there would slow each ruling by a third.
fn marks_touching(table: MarkTable, reader: Reader, round: Int, lines: [Int]) -> Map<Text, Mark> {
  proved require lines.is_sorted()

  claim every id: Text {
    result.get(id) == touching_at(table, reader, round, id, lines)
  }

  var found = Map<Text, Mark>()
  for row in rows_of(table, reader, round) {
    invariant every id: Text {
      is_to_come = _rest.rows_left().has((reader.owner, round, id))
      found.get(id) == if is_to_come { none } else { touching_at(table, reader, round, id, lines) }
    }

    mark = mark_in(row, reader)
    if mark.range().touches_any(lines) { found[row.key().2] = mark }
  }

  found
}

spec fn touching_at(table: MarkTable, reader: Reader, round: Int, id: Str, lines: [Int]) -> Mark? {
  mark = try mark_at(table, reader, round, id)
  if any line in lines { mark.range().touches(line) } { mark } else { none }
}

// A change to one proof's marks makes no difference to what's gathered from another.
pub proof fn gathers_only_its_own(a: MarkTable, b: MarkTable, reader: Reader, round: Int) {
  require every id: Text {
    identical(a.row((reader.owner, round, id)), b.row((reader.owner, round, id)))
  }

  claim if has_true_ids(a, reader, round)
      and gather(a, reader, round) returns first
      and gather(b, reader, round) returns second {
    identical(first, second)
  }

  if has_true_ids(a, reader, round)
      and gather(a, reader, round) returns first
      and gather(b, reader, round) returns second {
    same_members_sorted(first, second, (x, y) => x.id < y.id)
  }
}

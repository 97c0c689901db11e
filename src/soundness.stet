// The rules judge one change at a time. This proves what they add up to, after any number of
// changes: no two approved marks overlap, so no two corrections do.
part of state

// The mark, if it's been approved by an editor's ruling or by the release of its proof.
pub spec fn State.approved_at(self, reader: Reader, round: Int, id: Str) -> Mark? {
  mark = try mark_at(@marks, reader, round, id)
  is_approved = if mark.ruling is some(ruling) {
    ruling.verdict is :approved
  } else {
    @is_released(reader, round)
  }

  if is_approved { mark } else { none }
}

spec fn State.are_approved_apart(self, reader: Reader, round: Int) -> Bool {
  every a: Text {
    every b: Text {
      if a != b
          and @approved_at(reader, round, a) is some(first)
          and @approved_at(reader, round, b) is some(second) {
        not first.range().overlaps(second.range())
      }
    }
  }
}

// `State.rules` has every change keep this true.
pub spec fn State.is_sound(self) -> Bool {
  every reader: Reader {
    every round: Int {
      has_true_ids(@marks, reader, round) and @are_approved_apart(reader, round)
    }
  }
}

pub proof fn new_state_is_sound() { claim State {}.is_sound() }

// Marks don't move, so only one that a change has just approved could have a new rival.
proof fn change_keeps_sound(before: State, after: State) {
  require before.is_sound()
  require every reader: Reader {
    every round: Int {
      has_true_ids(after.marks, reader, round) and adds_no_rival(before, after, reader, round)
    }
  }

  claim after.is_sound()
}

spec fn adds_no_rival(before: State, after: State, reader: Reader, round: Int) -> Bool {
  every id: Text {
    if after.approved_at(reader, round, id) is some(mark) {
      if before.approved_at(reader, round, id) is some(was) {
        mark.range() == was.range()
      } else {
        every other: Text {
          if other != id and after.approved_at(reader, round, other) is some(rival) {
            not rival.range().overlaps(mark.range())
          }
        }
      }
    }
  }
}

pub proof fn corrections_never_overlap(state: State, reader: Reader, round: Int) {
  require state.is_sound()

  claim if state.markup(reader, round) is some(found) and found.corrections() is some(collected) {
    markup.are_apart(collected)
  }

  if state.markup(reader, round) is some(found) and found.is_released {
    marks = found.marks
    prove every mark in marks {
      if mark.stands() { state.approved_at(reader, round, mark.id) == mark }
    }

    prove markup.are_apart(found.standing())
  }
}

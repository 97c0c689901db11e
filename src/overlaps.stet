// The list of overlaps that an editor has to settle before a release.
part of markup

// The ids of marks that overlap each other, directly or through others, and the text that they
// span.
pub data Overlap { range: Range, marks: List<Text> }

spec fn are_grouped(groups: [Overlap], a: Mark, b: Mark) -> Bool {
  any group in groups {
    group.marks.size > 1 and group.marks.has(a.id) and group.marks.has(b.id)
  }
}

spec fn are_rivals_grouped(groups: [Overlap], marks: [Mark]) -> Bool {
  every i in 0..marks.size {
    every j in 0..marks.size {
      if i != j and marks[i].range().overlaps(marks[j].range()) {
        are_grouped(groups, marks[i], marks[j])
      }
    }
  }
}

spec fn has_id(marks: [Mark], id: Str) -> Bool {
  any mark in marks { mark.id == id }
}

// What the editors still have to settle, in the order of the text.
pub fn Markup.overlaps(self) -> List<Overlap> {
  // An editor is shown something just when the release would be refused.
  claim result.is_empty() == @is_settled()

  // They're shown both sides of every overlap, together, and no mark that's already rejected.
  claim are_rivals_grouped(result, @standing())
  claim every group in result {
    every id in group.marks { has_id(@standing(), id) }
  }

  ordered = @in_reading_order()
  groups = grouped(ordered)
  listed = groups.filter(group => group.marks.size > 1)
  prove are_apart(ordered) == are_apart(@standing())
  prove are_rivals_grouped(listed, ordered)
  prove every id: Text {
    if has_id(ordered, id) { has_id(@standing(), id) }
  }

  proof permutation_all_pairs(
    @standing(),
    ordered,
    (a, b) => not a.range().overlaps(b.range()) or are_grouped(listed, a, b),
  )
  listed
}

// Puts each mark in a group, which is its own if it overlaps no other.
fn grouped(ordered: [Mark]) -> List<Overlap> {
  proved require are_in_order(ordered)

  claim if are_apart(ordered) {
    every group in result { group.marks.size == 1 }
  }

  claim every group in result {
    every id in group.marks { has_id(ordered, id) }
  }

  claim are_rivals_grouped(result, ordered)

  var groups = List<Overlap>()
  for done, mark in ordered {
    invariant (done == 0) == groups.is_empty()
    invariant every group in groups { group.marks.size >= 1 }
    invariant every group in groups {
      every id in group.marks { has_id(ordered, id) }
    }

    invariant are_rivals_grouped(groups, ordered[..done])
    invariant if groups.last() is some(last) { is_open_group(last, ordered, done) }

    range = mark.range()
    if edit groups.last() is some(group) and group.range.overlaps(range) {
      group.marks.push(mark.id)
      if group.range.to.is_before(range.to) { group.range.to = range.to }
    } else {
      groups.push(Overlap { range, marks: [mark.id] })
    }
  }

  groups
}

// What's known of the last group, once `done` of the marks are in groups. Above all, a mark that's
// still to come can only overlap an earlier one that's in this group, and then it joins the group.
spec fn is_open_group(group: Overlap, ordered: [Mark], done: Int) -> Bool {
  if not 1 <= done <= ordered.size { return false }

  latest = ordered[done - 1].range()
  is_only_latest = if are_apart(ordered[..done]) { group.range == latest } else { true }
  is_only_latest
    and not latest.from.is_before(group.range.from)
    and (group.range.from != group.range.to or group.range == latest)
    and (every k in done..ordered.size {
      if ordered[k].range().to == group.range.from { ordered[k].range() == group.range }
    })
    and every i in 0..done {
      every k in done..ordered.size {
        if ordered[i].range().overlaps(ordered[k].range()) {
          group.marks.has(ordered[i].id) and group.range.overlaps(ordered[k].range())
        }
      }
    }
}

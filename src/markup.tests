import ./ranges { Position }

// A mark on a proof of three short lines, so that generated marks often meet.
type Spot = Int where 0 <= it < 9
pub data Sketch { a: Spot, b: Spot, kind: Kind, verdict: Verdict? }

fn position(spot: Spot) -> Position { Position { line: spot / 3 + 1, offset: spot % 3 } }

pub fn drawn(sketches: [Sketch]) -> List<Mark> {
  List.filled_by(sketches.size, i => {
    Sketch { a, b, kind, verdict } = sketches[i]
    range = Range { from: position(min(a, b)), to: position(max(a, b)) }
    proposal = Proposal {
      maker: "ann",
      is_by_author: true,
      range,
      replacement: "",
      note: "",
      marked_as: kind,
    }

    ruling = verdict.map(given => Frozen.of(Ruling { verdict: given, editor: "ed", note: "" }))
    Mark { id: "{i}", proposal: Frozen.of(proposal), kind, ruling }
  })
}

test "the groups are just the marks that overlap, with their rivals" (sketches: List<Sketch>) {
  marks = drawn(sketches)
  groups = Markup { marks, is_released: false }.overlaps()
  for mark in marks {
    rivals = marks.filter(
      other => other.id != mark.id and other.stands() and other.range().overlaps(mark.range())
    )
    homes = groups.filter(group => group.marks.has(mark.id))
    expect homes.size == if mark.stands() and not rivals.is_empty() { 1 } else { 0 }
    expect homes.all(home => rivals.all(rival => home.marks.has(rival.id)))
  }
}

test "a proof is settled just when no overlap is listed" (sketches: List<Sketch>) {
  markup = Markup { marks: drawn(sketches), is_released: false }
  expect markup.is_settled() == markup.overlaps().is_empty()
}

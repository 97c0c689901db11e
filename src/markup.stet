// The marks on a proof, which of them overlap, and which go to the typesetter.
part overlaps

import json { Json }
import ./ranges { Range }

pub type Replacement = Text where it.char_count() <= 5_000, "must be at most 5,000 characters"
pub type Note = Text where it.char_count() <= 1_000, "must be at most 1,000 characters"

// A fix mends the typesetter's mistake, and an alteration is the author's change of mind.
pub type Kind = fix | alteration
pub Kind is Json

// What a mark's maker asked for, which never changes.
pub data Proposal {
  maker: Text,
  is_by_author: Bool,
  range: Range,
  replacement: Replacement,
  note: Note,
  marked_as: Kind,
  version: Int = 1,  // of the proof, as its maker read it
}

pub type Verdict = approved | rejected
pub Verdict is Json

pub data Ruling { verdict: Verdict, editor: Text, note: Note }
pub Ruling is Json

// The parts with text are frozen, so that listing all of a proof's marks doesn't copy it.
pub data Mark {
  id: Text,
  proposal: Frozen<Proposal>,
  kind: Kind,
  reclassified_by: Text? = none,
  ruling: Frozen<Ruling>? = none,
} where kind is :fix or proposal.is_by_author

pub fn Mark.range(self) -> Range { @proposal.range }

// A mark stands unless an editor has rejected it.
pub fn Mark.stands(self) -> Bool {
  claim result == not (@ruling is some(ruling) and ruling.verdict is :rejected)

  @ruling?.verdict != :rejected
}

pub fn Mark.is_ruled_approved(self) -> Bool { @ruling?.verdict == :approved }

pub type Status = pending | approved | rejected
pub Status is Json

// Releasing a proof approves each mark that no editor has ruled on.
table status_of(verdict: Verdict?, is_released: Bool) -> Status {
  some(:approved) | _     => :approved
  some(:rejected) | _     => :rejected
  none            | true  => :approved
  none            | false => :pending
}

pub fn Mark.status(self, is_released: Bool) -> Status { status_of(@ruling?.verdict, is_released) }

// All of one proof's marks.
pub data Markup { marks: List<Mark>, is_released: Bool }

pub fn Markup.has_approved_rival(self, mark: Mark) -> Bool {
  @marks.any(other => {
    other.id != mark.id and other.is_ruled_approved() and other.range().overlaps(mark.range())
  })
}

pub spec fn Markup.standing(self) -> [Mark] { @marks.filter(mark => mark.stands()) }

pub spec fn are_apart(marks: [Mark]) -> Bool {
  every i in 0..marks.size {
    every j in 0..marks.size { i == j or not marks[i].range().overlaps(marks[j].range()) }
  }
}

spec fn are_in_order(marks: [Mark]) -> Bool {
  every i in 0..marks.size {
    every j in i + 1..marks.size { not marks[j].range().sorts_before(marks[i].range()) }
  }
}

// The marks that stand, in the order of the text.
pub fn Markup.in_reading_order(self) -> List<Mark> {
  claim is_permutation(result, @standing())
  claim are_in_order(result)

  @marks.filter(mark => mark.stands()).sorted_by(mark => {
    Range { from, to } = mark.range()
    (from.line, from.offset, to.line, to.offset)
  })
}

// Whether the proof is fit to release, because no two marks that stand overlap.
pub fn Markup.is_settled(self) -> Bool {
  claim result == are_apart(@standing())

  ordered = @in_reading_order()
  for i in 1..ordered.size {
    invariant are_apart(ordered[..min(i, ordered.size)])

    if ordered[i - 1].range().overlaps(ordered[i].range()) { return false }
  }

  true
}

// What the typesetter collects, in the order of the text. There's nothing until the release.
pub fn Markup.corrections(self) -> List<Mark>? {
  claim (result is not none) == @is_released
  claim if result is some(collected) { are_in_order(collected) }
  claim if result is some(collected) {
    is_permutation(collected, @marks.filter(mark => mark.status(@is_released) is :approved))
  }

  // The typesetter never gets a rejected mark, or two that overlap from a proof that was settled.
  claim if result is some(collected) {
    every mark in collected { mark.ruling?.verdict != :rejected }
  }

  claim if result is some(collected) and are_apart(@standing()) { are_apart(collected) }

  if @is_released { @in_reading_order() } else { none }
}

// The marks on a proof.
import json { Json }
import ./ranges { Range }

pub type Replacement = Text where it.char_count() <= 5_000, "must be at most 5,000 characters"
pub type Note = Text where it.char_count() <= 1_000, "must be at most 1,000 characters"

// A fix mends the typesetter's mistake, and an alteration is the author's change of mind.
pub type Kind = fix | alteration
pub Kind is Json

// What a mark's maker asked for, which never changes.
pub data Proposal {
  maker: Text,
  is_by_author: Bool,
  range: Range,
  replacement: Replacement,
  note: Note,
  marked_as: Kind,
}

// The proposal is frozen so that a list of all of a proof's marks needn't copy their text.
pub data Mark { id: Text, proposal: Frozen<Proposal>, kind: Kind }
  where kind is :fix or proposal.is_by_author

pub fn Mark.range(self) -> Range { @proposal.range }

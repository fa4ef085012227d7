// A redeletion is a deletion that found its element deleted already, as when two replicas delete it
// at the same time. Which edit that is depends on the order that they took effect in, so this is
// never saved or sent.

import ./deeds { Deed, is_deleted_in }
import ./pieces { Piece }
import ./runs { Run }

// There's a flag for each edit in the order that they took effect, up to the last redeletion.
pub type Redeletions { flags: List<Bool> }

// Whether just the redeletions among some edits have been noted.
pub spec fn Redeletions.are_those_of(self, deeds: [Deed]) -> Bool {
  opaque
  every index: Size {
    @has(index)
      == (deeds.get(index)?.action is some(:delete_forward(id))
        and is_deleted_in(deeds[..index], id))
  }
}

pub fn Redeletions.new() -> Redeletions {
  claim result.are_those_of([])

  Redeletions { flags: [] }
}

// Whether the edit that took effect after `index` others is a redeletion.
pub fn Redeletions.has(self, index: Int) -> Bool { @flags.get(index) == true }

// Notes the edits of a run that delete a piece again. The run took effect after `edits_before`
// others.
pub fn Redeletions.note(edit self, run: Run, edits_before: Size, piece: Piece) {
  require run.lowest_target() is some(lowest)
    and piece.first.replica == lowest.replica
    and lowest.number <= piece.first.number <= lowest.number + run.size - piece.size

  claim every index: Size {
    @has(index)
      == ((old self).has(index)
        or (run.actions().get(index - edits_before) is some(:delete_forward(id)) and piece.has(id)))
  }

  offset = match run.action {
    :delete_forward(target) => piece.first.number - target.number
    :delete_backward(target) => target.number - (piece.first.number + piece.size - 1)
    :insert(_) | :append => panic("only a deletion can be a redeletion")
  }

  start = edits_before + offset
  end = start + piece.size
  @flags.grow_to(end, false)
  @flags[start..end].fill(true)
}

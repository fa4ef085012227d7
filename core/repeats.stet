// A repeat is a deletion that found its element deleted already, as when two replicas delete it at
// the same time. Which edit is the repeat depends on the order that they took effect in, so this is
// never saved or sent.

import ./pieces { Piece }
import ./runs { Run }

// There's a flag for each edit in the order that they took effect, but only up to the last repeat.
pub type Repeats { flags: List<Bool> }

pub fn Repeats.new() -> Repeats { Repeats { flags: [] } }

// Whether the edit that took effect after `index` others is a repeat.
pub fn Repeats.has(self, index: Int) -> Bool { @flags.get(index) == true }

// Notes the edits of a run that delete a piece again. The run took effect after `edits_before`
// others.
pub fn Repeats.note(edit self, run: Run, edits_before: Size, piece: Piece) {
  offset = match run.action {
    :delete_forward(target) => piece.first.number - target.number
    :delete_backward(target) => target.number - (piece.first.number + piece.size - 1)
    :insert(_) | :append => panic("only a deletion can be a repeat")
  }

  start = edits_before + offset
  end = start + piece.size
  @flags.grow_to(end, false)
  @flags[start..end].fill(true)
}

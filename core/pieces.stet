// A piece is a stretch of neighboring elements that the index stores as one record.

import ./ids { ElementId, Side }
import ./items { Item, chain, edge, visible_count }

// Moving a piece to another leaf of the index takes a step for each of its elements, so a long run
// is stored as several pieces.
pub const max_piece_size = 128

// How many left and right edges lead from the root of the Fugue tree down to an element.
pub data Depth { left: Size, right: Size }

pub fn Depth.on(self, side: Side) -> Size {
  match side {
    :left => @left
    :right => @right
  }
}

// Returns the depth that's `count` edges further down on one side.
pub fn Depth.below(self, side: Side, count: Size = 1) -> Depth {
  match side {
    :left => Depth { left: @left + count, right: @right }
    :right => Depth { left: @left, right: @right + count }
  }
}

pub fn Depth.min(self, other: Depth) -> Depth {
  Depth { left: min(@left, other.left), right: min(@right, other.right) }
}

// The elements have consecutive ids, and each is a right child of the one before it. `first` and
// `depth` describe the first of them.
pub data Piece { first: ElementId, depth: Depth, size: u8, is_visible: Bool }

// All that a piece says about one of its elements.
pub data Element { id: ElementId, depth: Depth, is_visible: Bool }

pub fn Piece.element(self, offset: Size) -> Element {
  Element { id: @first.plus(offset), depth: @depth.below(:right, offset), is_visible: @is_visible }
}

pub spec fn Element.item(self) -> Item {
  Item {
    replica: @id.replica,
    number: @id.number,
    left: @depth.left,
    right: @depth.right,
    is_visible: @is_visible,
  }
}

// Lists the elements. An empty piece stands for one end of the sequence.
pub spec fn Piece.items(self) -> List<Item> {
  if @size == 0 { return [edge()] }
  chain(Element { id: @first, depth: @depth, is_visible: @is_visible }.item(), @size)
}

pub fn Piece.visible_size(self) -> Size {
  claim result == visible_count(@items())

  if @is_visible { @size } else { 0 }
}

pub fn Piece.has(self, id: ElementId) -> Bool {
  id.replica == @first.replica and 0 <= id.number - @first.number < @size
}

// Returns the elements from `start` up to `end`.
pub fn Piece.slice(self, start: Size, end: Size) -> Piece {
  require start <= end <= @size
  claim result.size == end - start
  claim every offset in 0..end - start { result.element(offset) == @element(start + offset) }
  claim if start < end { result.items() == @items()[start..end] }

  Element { id, depth, is_visible } = @element(start)
  Piece { first: id, depth, size: u8(end - start), is_visible }
}

// Adds the elements of `next` to the end if one piece can describe them all, and says if it did.
pub fn Piece.absorb(edit self, next: Piece) -> Bool {
  claim @size == old @size + if result { next.size } else { 0 }
  claim every offset in 0..old @size { @element(offset) == (old self).element(offset) }
  claim if result {
    every offset in 0..next.size { @element(old @size + offset) == next.element(offset) }
  }

  claim if result and old @size > 0 and next.size > 0 {
    @items() == (old self).items() + next.items()
  }

  claim result or self == old self

  size = Int(@size) + next.size
  if size > max_piece_size or @element(@size) != next.element(0) { return false }
  @size = u8(size)
  true
}

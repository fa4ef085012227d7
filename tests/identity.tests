import fugue { Sequence, UnknownOwnEdits, Version }
import ./model { Model }
import ./world { World }

test "edits from a second replica with the same identity are refused, along with their update" {
  var ann = Sequence<Char>.new(1), twin = Sequence<Char>.new(1), bo = Sequence<Char>.new(2)
  bo.insert(0, 'b')
  twin.insert(0, 't')
  bo.apply(twin.full_update())

  expect ann.apply(bo.full_update()) fails UnknownOwnEdits { replica: 1 }
  expect ann.version() == Version {} and ann.waiting_count() == 0
  expect "{UnknownOwnEdits { replica: 1 }}".contains("replica 1 lacks edits")
}

test "a replica that was restored from an old save is told so, and recovers under a new identity" {
  var ann = Sequence<Char>.new(1), bo = Sequence<Char>.new(2)
  ann.insert(0, 'a')
  old_save = ann.full_update()
  ann.insert(1, 'b')
  bo.apply(ann.full_update())

  // Bo's edits need the 'b' that the save lacks.
  if each(true, false) { bo.insert(2, 'c') } else { bo.delete(0, 2) }
  bos_edits = bo.update_since(ann.version())

  var stale = Sequence.restore(1, [old_save])
  expect stale.apply(bos_edits) fails UnknownOwnEdits { replica: 1 }
  expect Sequence.restore(1, [old_save, bos_edits]) fails UnknownOwnEdits { replica: 1 }

  var renamed = Sequence.restore(3, [stale.full_update()])
  renamed.apply(bo.update_since(renamed.version()))
  expect renamed.list() == bo.list()
}

test "a replica is restored from a journal of updates in any order, unless one of its own is lost" {
  var ann = Sequence<Char>.new(1)
  ann.insert(0, 'a')
  first = ann.full_update()
  halfway = ann.version()
  ann.insert(0, 'b')
  second = ann.update_since(halfway)
  expect Sequence.restore(1, [second]) fails UnknownOwnEdits { replica: 1 }

  var restored = Sequence.restore(1, [second, first])
  restored.insert(2, 'c')
  expect restored.list() == ['b', 'a', 'c'] and restored.version().count_by(1) == 3
}

test "a replica that's restored from no saves is a new one" {
  var ann = Sequence<Char>.restore(1, [])
  expect ann.size() == 0 and ann.version() == Version {}
  ann.insert(0, 'a')
  expect ann.version().count_by(1) == 1 and ann.version().counts.size == 1
}

// This pins a limit that README.md warns of. Catching up never sends the edits that differ.
test "an old save that has made as many edits as it lost, or more, catches up unnoticed" {
  var ann = Sequence<Char>.new(1), bo = Sequence<Char>.new(2)
  ann.insert_all(0, "abc".char_list())
  old_save = ann.full_update()
  ann.insert_all(3, "de".char_list())
  bo.apply(ann.full_update())

  typed = each(0..=4)
  var stale = Sequence.restore(1, [old_save])
  stale.insert_all(0, "WXYZ"[..typed].char_list())
  if typed < 2 {
    expect stale.apply(bo.update_since(stale.version())) fails UnknownOwnEdits { replica: 1 }
    return
  }

  stale.apply(bo.update_since(stale.version()))
  bo.apply(stale.update_since(bo.version()))
  expect stale.version() == bo.version() and stale.list() != bo.list()
}

test "a journal with all of a replica's edits, but not one that they need, is refused for that" {
  var ann = Sequence<Char>.new(1), bo = Sequence<Char>.new(2)
  bo.insert(0, 'b')
  ann.apply(bo.full_update())
  ann.insert(1, 'a')
  own_edits = ann.update_since(bo.version())

  expect Sequence.restore(1, [own_edits]) fails UnknownOwnEdits { replica: 1 }
  expect "{UnknownOwnEdits { replica: 1 }}".contains("that those depend on")
  expect Sequence.restore(1, [own_edits, bo.full_update()]).list() == ['b', 'a']
}

test "any part of a journal is restored as the model has it, or refused for a true reason" (
  seed: u32,
) {
  var world = World.after(seed, steps: 40)

  own = world.peers[0].model.replica
  made = world.peers[0].model.applied.filter(each => each.author == own)
  kept = each(0.6, 0.95)
  journal = world.messages.filter(_ => world.rng.chance(kept))
  var model = Model { replica: own }
  for message in journal { model.receive(message.edits) }

  // The replica can't edit on if one of its edits is waiting, or one of its elements is awaited.
  is_stuck = model.early.any(
    early => early.author == own or made.any(each => {
      each.change is :insert(node)
        and node.value == early.need()
        and not model.inserted.has(node.value)
    })
  )

  saved = journal.map(message => fugue.decode_update<Int>(message.update))
  restored = Sequence.restore(own, saved) catch e {
    expect is_stuck
    held = Set.of(model.applied + model.early)
    expect "{e}".contains(if held.has_all(Set.of(made)) { "depend on" } else { "own identity" })
    return
  }

  expect not is_stuck
  expect restored.list() == model.shown() and restored.waiting_count() == model.early.size
}

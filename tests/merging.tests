import fugue { Sequence, Version }
import ./letters { shows, type_and_send, type_word }
import ./world { World }

test "replicas agree with the model at every step, and with each other in the end" (seed: u32) {
  var world = World.after(seed, steps: 80)

  for who in 0..world.peers.size { world.catch_up(0, who) }
  for who in 0..world.peers.size {
    world.catch_up(who, 0)
    world.peers[who].check()
    expect world.peers[who].sequence.list() == world.peers[0].sequence.list()
    expect world.peers[who].sequence.waiting_count() == 0
  }

  // Whatever was shown in one order, anywhere and at any time, is still in that order.
  merged = world.peers[0].sequence.list()
  kept = Set.of(merged)
  for snapshot in world.snapshots {
    seen = Set.of(snapshot.shown)
    expect snapshot.shown.filter(value => kept.has(value))
      == merged.filter(value => seen.has(value))
  }
}

test "the same updates show the same sequence, however they're ordered or repeated" (seed: u32) {
  var world = World.after(seed, steps: 60)

  // Some are lost, so that the two are also compared while edits are waiting.
  delivered = world.messages.filter(_ => world.rng.chance(0.85))
  var updates = delivered.map(message => fugue.decode_update<Int>(message.update))
  var first = Sequence<Int>.new(50), second = Sequence<Int>.new(51)
  for update in updates { first.apply(update) }
  updates.extend(world.rng.sample(updates, updates.size / 2))
  world.rng.shuffle(edit updates)
  for update in updates { second.apply(update) }

  expect first.list() == second.list() and first.version() == second.version()
  expect first.waiting_count() == second.waiting_count()
}

test "a deletion that overtakes its element waits, and is applied as far as it can be" {
  var ann = Sequence<Char>.new(1), bo = Sequence<Char>.new(2), cy = Sequence<Char>.new(3)
  ann.insert_all(0, "ab".char_list())
  front = ann.update_since(Version {})
  halfway = ann.version()
  ann.insert_all(2, "cd".char_list())
  bo.apply(ann.update_since(Version {}))
  bo.delete(1, 2)

  cy.apply(bo.update_since(ann.version()))
  expect cy.size() == 0 and cy.waiting_count() == 2 and cy.version() == Version {}
  cy.apply(front)
  expect cy.list() == ['a'] and cy.waiting_count() == 1
  cy.apply(ann.update_since(halfway))
  expect cy.list() == ['a', 'd'] and cy.waiting_count() == 0
}

// These four pin the limits that README.md warns of.
test "an element that two replicas move, by deleting and inserting it, is doubled" {
  var ann = Sequence<Char>.new(1)
  ann.insert_all(0, "abc".char_list())
  var bo = Sequence.restore(2, [ann.full_update()])
  ann.delete(0)
  ann.insert(2, 'a')
  bo.delete(0)
  bo.insert(2, 'a')

  ann.apply(bo.update_since(ann.version()))
  bo.apply(ann.update_since(bo.version()))
  expect ann.list() == "bcaa".char_list() and bo.list() == ann.list()
}

test "a move's deletion takes effect while its insertion waits, unless a limit refuses both" {
  var ann = Sequence<Char>.new(1)
  ann.insert_all(0, "ab".char_list())
  var bo = Sequence.restore(2, [ann.full_update()]), cy = Sequence.restore(3, [ann.full_update()])
  cy.insert(2, 'c')
  ann.apply(cy.full_update())
  before = ann.version()
  ann.delete(0)
  ann.insert(2, 'a')

  expect bo.apply_limited(ann.update_since(before), 0) fails fugue.TooManyWaiting { count: 1 }
  expect bo.list() == ['a', 'b']
  bo.apply(ann.update_since(before))
  expect bo.list() == ['b'] and bo.waiting_count() == 1
  bo.apply(cy.full_update())
  expect bo.list() == "bca".char_list()
}

test "a replacement goes before the word that it replaces, and what others type beside that" {
  var ann = Sequence<Char>.new(1), bo = Sequence<Char>.new(2)
  bo.apply(type_and_send(edit ann, 0, "the cat sat"))
  ann.delete(4, 3)
  type_word(edit ann, 4, "dog")
  (position, word, merged) = each((4, "big ", "the dogbig  sat"), (7, "s", "the dogs sat"))
  type_word(edit bo, position, word)

  ann.apply(bo.update_since(ann.version()))
  bo.apply(ann.update_since(bo.version()))
  expect shows(ann, merged) and shows(bo, merged)
}

test "another document's update is merged like any other" {
  var first = Sequence<Char>.new(1), second = Sequence<Char>.new(1), bo = Sequence<Char>.new(2)
  bo.apply(type_and_send(edit first, 0, "cat"))
  bo.apply(type_and_send(edit second, 0, "horse"))
  expect shows(bo, "catse")
}

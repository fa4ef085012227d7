import fugue { Contradiction, Sequence, UnknownOwnEdits, Update, Version }
import random
import ./letters { shows, type_and_send, type_word }
import ./model { Accounts, Model }
import ./world { World }

// Ann types "abc", saves, and types "de". Bo has all five, and `d` carries just the "d".
data Crash { save: Update<Char>, d: Update<Char>, bo: Sequence<Char> }

fn crash() -> Crash {
  var ann = Sequence<Char>.new(1)
  ann.insert_all(0, "abc".char_list())
  save = ann.full_update()
  d = type_and_send(edit ann, 3, "d")
  ann.insert(4, 'e')
  Crash { save, d, bo: Sequence.restore(2, [ann.full_update()]) }
}

test "edits that contradict those that have taken effect are refused, at both ends" {
  Crash { save, bo: first_bo, .. } = crash()
  var ann = Sequence.restore(1, [save]), bo = first_bo
  x = type_and_send(edit ann, 0, "X")
  ann.insert(1, 'Y')

  expect bo.apply(ann.update_since(Version {})) fails Contradiction { replica: 1 }
  expect bo.apply(x) fails Contradiction { replica: 1 }
  expect shows(bo, "abcde")
  expect ann.apply(bo.update_since(Version {})) fails Contradiction { replica: 1 }
  expect shows(ann, "XYabc")
  expect shows(Sequence.restore(4, [bo.full_update(), ann.full_update()]), "abcde")
}

test "edits that contradict one that's waiting are refused" {
  Crash { save, d, bo } = crash()
  var ann = Sequence.restore(1, [save]), cy = Sequence<Char>.new(3)
  cy.apply(d)
  type_word(edit ann, 0, "XY")

  expect cy.apply(ann.update_since(Version {})) fails Contradiction { replica: 1 }
  expect shows(cy, "", waiting: 1)
  cy.apply(bo.update_since(cy.version()))
  expect shows(cy, "abcde")
}

test "a wrong edit that's waiting refuses a catch-up, until the replica starts again without it" {
  Crash { save, bo, .. } = crash()
  var ann = Sequence.restore(1, [save]), cy = Sequence<Char>.new(3)
  cy.apply(type_and_send(edit ann, 0, "X"))
  ann.insert(1, 'Y')

  update = bo.update_since(cy.version())
  expect cy.apply(update) fails Contradiction { replica: 1 }
  expect cy.apply_limited(update, 9) fails Contradiction { replica: 1 }
  expect shows(cy, "", waiting: 1)

  var renewed = Sequence.restore(4, [cy.update_since(Version {})])
  renewed.apply(update)
  expect shows(renewed, "abcde")
}

test "a contradiction refuses a save's other edits too, but a catch-up still brings those" {
  Crash { save, bo: first_bo, .. } = crash()
  var ann = Sequence.restore(1, [save]), bo = first_bo, cy = Sequence<Char>.new(3)
  type_word(edit ann, 0, "XY")
  cy.insert(0, 'p')
  cy.apply(ann.full_update())

  expect bo.apply(cy.full_update()) fails Contradiction { replica: 1 }
  expect shows(bo, "abcde")

  update = cy.update_since(bo.version())
  expect update.edit_count() == 1
  bo.apply(update)
  expect shows(bo, "abcdep")
}

test "restoring doesn't look for contradictions, and keeps the edits that take effect first" {
  Crash { save, bo, .. } = crash()
  var ann = Sequence.restore(1, [save])
  type_word(edit ann, 0, "XY")
  expect shows(Sequence.restore(4, [ann.full_update(), bo.full_update()]), "XYabc")
}

test "the replica's own identity wins over a contradiction, which wins over the limit" {
  Crash { save, bo: first_bo, .. } = crash()
  var ann = Sequence.restore(1, [save]), bo = first_bo, cy = Sequence<Char>.new(3)
  ann.insert(0, 'X')
  expect ann.apply(bo.update_since(Version {})) fails UnknownOwnEdits { replica: 1 }
  expect ann.apply_limited(bo.update_since(Version {}), 0) fails UnknownOwnEdits { replica: 1 }

  ann.insert(1, 'Y')
  ann.apply(type_and_send(edit cy, 0, "p"))
  cy.insert(1, 'q')
  ann.apply(type_and_send(edit cy, 2, "r"))
  expect bo.apply_limited(ann.full_update(), each(0, 1)) fails Contradiction { replica: 1 }
  expect shows(bo, "abcde")
  expect "{Contradiction { replica: 1 }}".contains("contradicts an edit that replica 1 made")
}

test "edits that differ only in value are taken for repeats" {
  Crash { save, bo: first_bo, .. } = crash()
  var ann = Sequence.restore(1, [save]), bo = first_bo
  type_word(edit ann, 3, "XY")
  bo.apply(ann.update_since(Version {}))
  expect shows(bo, "abcde") and bo.version() == ann.version()
}

test "a deletion is contradicted by an insertion or another deletion, but not by the same one" {
  var ann = Sequence<Char>.new(1)
  saved: List<Update<Char>> = [type_and_send(edit ann, 0, "abc")]
  ann.delete(0)
  var bo = Sequence.restore(2, [ann.full_update()])

  var first = Sequence.restore(1, saved), second = Sequence.restore(1, saved)
  var third = Sequence.restore(1, saved)
  first.delete(1)
  second.insert(3, 'd')
  third.delete(0)
  for twin in [first.update_since(Version {}), second.update_since(Version {})] {
    expect bo.apply(twin) fails Contradiction { replica: 1 }
    expect shows(bo, "bc")
  }

  bo.apply(third.update_since(Version {}))
  expect shows(bo, "bc")
}

test "the lowest contradicted identity is given, wherever its edits are in the update" {
  var reader = Sequence<Char>.new(9), saved = List<Update<Char>>()
  for identity in each([u64(3), 2, 4, 1], [u64(1), 2, 3, 4], [u64(4), 3, 1, 2]) {
    var author = Sequence<Char>.new(identity), twin = Sequence<Char>.new(identity)
    reader.apply(type_and_send(edit author, 0, "ab"))
    twin.insert(0, 'a')
    twin.insert(if identity == 1 { 1 } else { 0 }, 'b')
    saved.push(twin.full_update())
  }

  expect reader.apply(Sequence.restore(8, saved).full_update()) fails Contradiction { replica: 2 }
}

// An update doesn't name the element that an edit is typed on from.
test "an edit that was typed on is judged by where it goes at the replica that holds it" {
  var ann = Sequence<Char>.new(1)
  save = type_and_send(edit ann, 0, "abc")
  ann.delete(0)
  ann.insert(2, 'd')
  var bo = Sequence.restore(2, [ann.full_update()]), twin = Sequence.restore(1, [save])
  twin.insert(0, 'X')

  // Like Ann's "d", this is the fifth edit. After the "c", it goes where hers did. After the "X",
  // it's typed on as hers was, and can't be told from it.
  position = each(1, 2, 4)
  fifth = type_and_send(edit twin, position, "Y")
  if position == 2 {
    expect bo.apply(fifth) fails Contradiction { replica: 1 }
  } else {
    bo.apply(fifth)
  }

  expect shows(bo, "bcd")
}

// Worlds with the same seed begin alike, and then go their own ways under the same identities.
fn forked_world(seed: u32, branch: u32) -> World {
  var world = World.new(seed)
  shared_steps = world.rng.below(30)
  world.run(shared_steps)
  world.rng = random.new(seed +% branch)
  world.run(20)
  world
}

fn accounts_of(world: World) -> Accounts {
  var everyone = Model { replica: 50 }
  for peer in world.peers { everyone.receive(peer.model.applied) }
  everyone.accounts()
}

test "whatever reused identities send, just the contradictions are refused" (seed: u32) {
  var own = forked_world(seed, 1)

  // The reader gets some of one world's updates, so that edits may be waiting.
  var model = Model { replica: 50 }, saved = List<Update<Int>>()
  share = each(0.6, 1.0)
  for message in own.messages.filter(_ => own.rng.chance(share)) {
    model.receive(message.edits)
    saved.push(fugue.decode_update<Int>(message.update))
  }

  // Then it's offered any update from that world, or from one that reuses its identities.
  branch = each(u32(1), 2)
  source = forked_world(seed, branch)
  (held, given) = (accounts_of(own), accounts_of(source))
  wholes = List.filled_by(source.peers.size, who => source.message(who, Version {}))
  for message in source.messages + wholes {
    lowest = model.lowest_contradicted(held, message.edits, given)
    expect branch == 2 or lowest is none

    update = fugue.decode_update<Int>(message.update)
    expect refusal(saved, update, none) == lowest and refusal(saved, update, 0) == lowest
  }
}

// This goes by what the edits do, and not by how an update says it.
test "a whole history is refused just when it differs from what has taken effect" (seed: u32) {
  (own, other) = (forked_world(seed, 1), forked_world(seed, 2))
  for who, peer in own.peers {
    held = peer.model.accounts()
    saved: List<Update<Int>> = [peer.sequence.update_since(Version {})]
    twin = other.peers[who]
    lowest = twin.model.accounts()
      .entry_list()
      .filter(given => held.get(given.key) is some(mine) and mine.effect != given.value.effect)
      .map(given => given.key.0)
      .min()

    expect refusal(saved, twin.sequence.update_since(Version {}), none) == lowest
  }
}

// Returns the identity under which a replica with the saved edits finds an update contradictory.
fn refusal(saved: [Update<Int>], update: Update<Int>, limit: Int?) -> u64? {
  var reader = Sequence.restore(50, saved)
  before = fugue.encode_update(reader.full_update())
  {
    if limit is some(most) { reader.apply_limited(update, most) } else { reader.apply(update) }
  } catch e {
    expect fugue.encode_update(reader.full_update()) == before
    if e is Contradiction(found) { return found.replica }
  }

  none
}

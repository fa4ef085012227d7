import fugue { ReplicaId, Sequence, TooManyWaiting, UnknownOwnEdits, Update, Version }
import sim
import tasks
import ./letters { shows, type_and_send, type_word }
import ./world { World }

// Bo types the letters `after`, and then a word. Returns his update with just the word.
fn from_bo(word: Str, after: Str = "") -> Update<Char> {
  var bo = Sequence<Char>.new(2)
  type_word(edit bo, 0, after)
  type_and_send(edit bo, bo.size(), word)
}

test "edits wait up to the limit, and a refused one is taken in once the gap is filled" {
  var ann = Sequence<Char>.new(1)
  ann.apply_limited(from_bo("b", after: "a"), 2)
  ann.apply_limited(from_bo("c", after: "ab"), 2)
  expect shows(ann, "", waiting: 2)
  expect ann.apply_limited(from_bo("d", after: "abc"), 2) fails TooManyWaiting { count: 3 }
  ann.apply_limited(from_bo("a"), 2)
  expect shows(ann, "abc", waiting: 0)
  ann.apply_limited(from_bo("d", after: "abc"), 2)
  expect shows(ann, "abcd", waiting: 0)
}

test "a limit of 0 refuses whatever would wait" {
  var ann = Sequence<Char>.new(1)
  ann.apply_limited(from_bo("a"), 0)
  expect ann.apply_limited(from_bo("c", after: "ab"), 0) fails TooManyWaiting { count: 1 }
  expect ann.apply_limited(from_bo("cde", after: "ab"), 0) fails TooManyWaiting { count: 3 }
  ann.apply_limited(from_bo("b", after: "a"), 0)
  ann.apply_limited(from_bo("cde", after: "ab"), 0)
  expect shows(ann, "abcde", waiting: 0)
  expect "{TooManyWaiting { count: 3 }}".contains("3 edits waiting")
}

test "an edit counts once however often it comes, and the limit is for one call" {
  var ann = Sequence<Char>.new(1)
  ann.apply_limited(from_bo("bc", after: "a"), 3)
  ann.apply_limited(from_bo("bc", after: "a"), 3)
  expect shows(ann, "", waiting: 2)
  ann.apply_limited(from_bo("cd", after: "ab"), 3)
  expect shows(ann, "", waiting: 3)
  expect ann.apply_limited(from_bo("cde", after: "ab"), 3) fails TooManyWaiting { count: 4 }
  ann.apply(from_bo("cde", after: "ab"))
  expect shows(ann, "", waiting: 4)
}

test "a replica that's over the limit takes in what leaves no more waiting, and can catch up" {
  var ann = Sequence<Char>.new(1), cy = Sequence<Char>.new(3)
  ann.apply(from_bo("bcd", after: "a"))
  expect shows(ann, "", waiting: 3)
  ann.apply_limited(from_bo("c", after: "ab"), 1)
  cy.insert(0, 'x')
  ann.apply_limited(cy.update_since(Version {}), 1)
  expect shows(ann, "x", waiting: 3)
  expect ann.apply_limited(from_bo("e", after: "abcd"), 1) fails TooManyWaiting { count: 4 }

  var bo = Sequence<Char>.new(2)
  type_word(edit bo, 0, "abcde")
  ann.apply_limited(bo.update_since(ann.version()), 1)
  expect shows(ann, "abcdex", waiting: 0)
}

test "deletions that wait for their elements count too" {
  var ann = Sequence<Char>.new(1), bo = Sequence<Char>.new(2), cy = Sequence<Char>.new(3)
  bo.insert_all(0, "xyz".char_list())
  cy.apply(bo.update_since(Version {}))
  cy.delete(0, 2)
  deletion = cy.update_since(bo.version())

  expect ann.apply_limited(deletion, 1) fails TooManyWaiting { count: 2 }
  ann.apply_limited(deletion, 2)
  expect shows(ann, "", waiting: 2)
  ann.apply_limited(bo.update_since(Version {}), 0)
  expect shows(ann, "z", waiting: 0)
}

test "the replica's own identity is the reason that's given, where both apply" {
  var ann = Sequence<Char>.new(1)
  ann.insert(0, 'a')
  save = ann.full_update()
  ann.insert(1, 'b')
  before = ann.version()
  ann.insert(2, 'c')

  var stale = Sequence.restore(1, [save])
  expect stale.apply_limited(ann.update_since(before), 0) fails UnknownOwnEdits { replica: 1 }
  expect shows(stale, "a", waiting: 0)
}

// These two pin the limits that README.md warns of.
test "a loss that leaves no more waiting than the limit is only found by catching up" {
  var ann = Sequence<Char>.new(1), bo = Sequence<Char>.new(2)
  bo.insert_all(0, "abc".char_list())
  ann.apply_limited(from_bo("b", after: "a"), 2)
  ann.apply_limited(from_bo("c", after: "ab"), 2)
  expect shows(ann, "", waiting: 2)
  ann.apply_limited(bo.update_since(ann.version()), 2)
  expect shows(ann, "abc", waiting: 0)
}

test "a go-between's answer lacks a refused edit that's waiting there too" {
  var ann = Sequence<Char>.new(1), cy = Sequence<Char>.new(3)
  cy.apply(from_bo("b", after: "a"))
  expect ann.apply_limited(from_bo("b", after: "a"), 0) fails TooManyWaiting { count: 1 }
  expect cy.update_since(ann.version()).is_empty()

  ann.apply_limited(from_bo("a"), 0)
  expect shows(ann, "a", waiting: 0)
  cy.apply(from_bo("a"))
  ann.apply_limited(cy.update_since(ann.version()), 0)
  expect shows(ann, "ab", waiting: 0)
}

test "the limit holds even for a catch-up, if a reused identity would make its edits wait" {
  var ann = Sequence<Char>.new(1), bo = Sequence<Char>.new(2), twin = Sequence<Char>.new(2)
  twin.insert(0, 't')
  twin.delete(0)
  ann.apply(twin.full_update())
  bo.insert_all(0, "ab".char_list())
  bo.delete(1)

  expect ann.apply_limited(bo.update_since(ann.version()), 0) fails TooManyWaiting { count: 1 }
  ann.apply(bo.update_since(ann.version()))
  expect shows(ann, "", waiting: 1)
}

test "a negative limit panics, as a position that's out of range does" {
  sim.allow_panics(1)
  update = each(from_bo("a"), from_bo("b", after: "a"), Sequence<Char>.new(2).full_update())

  // Under identity 2, Bo's letters would be refused anyway.
  identity = each(ReplicaId(1), 2)
  expect tasks.isolated(() => {
    var reader = Sequence<Char>.new(identity)
    reader.apply_limited(update, -1)
  }) fails tasks.StopReport { reason: :panic, .. }
}

test "under any limits, a replica refuses what the model does, and never a catch-up" (seed: u32) {
  var world = World.after(seed, steps: 60)

  // The twin is given just the updates that are taken in, with no limit.
  var reader = Sequence<Int>.new(50), twin = Sequence<Int>.new(50)
  var model = world.peers[0].model.at(_ => 0)
  for _ in 0..40 {
    is_catch_up = world.messages.is_empty() or world.rng.chance(0.03)
    message = if is_catch_up {
      world.message(world.rng.below(world.peers.size), reader.version())
    } else {
      world.messages[world.rng.below(world.messages.size)]
    }

    update = fugue.decode_update<Int>(message.update)
    before = reader.waiting_count()
    limit = if is_catch_up { 0 } else { world.rng.below(before + 6) }
    if model.receive_limited(message.edits, limit) is some(count) {
      expect not is_catch_up
      expect reader.apply_limited(update, limit) fails TooManyWaiting { count: given }
        and given == count
    } else {
      reader.apply_limited(update, limit)
      twin.apply(update)
    }

    expect reader.waiting_count() <= max(limit, before)
    expect reader.list() == model.shown() and reader.waiting_count() == model.early.size
    expect fugue.encode_update(reader.full_update()) == fugue.encode_update(twin.full_update())
  }
}

test "a save, whose edits may need each other in any order, is judged as a whole" (seed: u32) {
  var world = World.after(seed, steps: 60)

  for source in world.peers {
    var model = world.peers[0].model.at(_ => 0), reader = Sequence<Int>.new(50)
    for message in world.messages.filter(_ => world.rng.chance(0.5)) {
      reader.apply(fugue.decode_update<Int>(message.update))
      model.receive(message.edits)
    }

    before = reader.waiting_count()
    model.receive(source.model.applied + source.model.early)
    count = model.early.size
    save = source.sequence.full_update()
    if count > before {
      expect reader.apply_limited(save, count - 1) fails TooManyWaiting { count: given }
        and given == count
    }

    reader.apply_limited(save, if count > before { count } else { 0 })
    expect reader.list() == model.shown() and reader.waiting_count() == count
  }
}

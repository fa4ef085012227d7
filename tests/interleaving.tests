import fugue { Sequence, Version }
import random
import ./letters { Direction, type_word }
import ./world { World }

test "three words typed at one spot come out whole, in the order of the identities" {
  position = each(0..=2)
  var merged = Sequence<Char>.new(9)
  type_word(edit merged, 0, "<>", each(Direction.all))
  base = merged.update_since(Version {})

  for (replica, word) in [(u64(2), "two"), (3, "three"), (1, "one")] {
    var text = Sequence<Char>.new(replica)
    text.apply(base)
    type_word(edit text, position, word, each(Direction.all))
    merged.apply(text.update_since(merged.version()))
  }

  expect merged.list() == ("<>"[..position] + "onetwothree" + "<>"[position..]).char_list()
}

// Each replica types values from its own million, at either end of its run or inside it, and takes
// some back. One that only went forwards or backwards is the common case.
fn type_run(
  edit rng: random.Rng,
  edit sequence: Sequence<Int>,
  position: Int,
  base: Int,
) -> List<Int> {
  var run = List<Int>()
  style = rng.below(3)
  for value in base..base + rng.between(2, 8) {
    offset = if style == 0 { run.size } else if style == 1 { 0 } else { rng.below(run.size + 1) }
    sequence.insert(position + offset, value)
    run.insert(offset, value)
    if run.size > 1 and rng.chance(0.2) {
      sequence.delete(position + offset)
      run.remove(offset)
    }
  }

  run
}

test "runs typed at one spot stay whole, whatever the history around it" (seed: u32) {
  var world = World.after(seed, steps: 40)

  // The replicas may know different things, so the spot is just after an element that all show, or
  // else the start.
  common = world.peers[0].sequence.list()
    .filter(value => world.peers.all(peer => peer.sequence.list().has(value)))
  neighbor = if world.rng.chance(0.8) { world.rng.choice(common) } else { none }

  var runs = List<List<Int>>(), merged = Sequence<Int>.new(50)
  for who in 0..world.peers.size {
    edit sequence = world.peers[who].sequence
    position = sequence.list().find_where(value => value == neighbor).map(index => index + 1) else 0
    runs.push(type_run(edit world.rng, edit sequence, position, 1_000_000 * (who + 1)))
    merged.apply(sequence.update_since(merged.version()))
  }

  shown = merged.list()
  for run in runs {
    start = shown.find(run[0]) else panic("a run was lost")
    expect shown[start..].starts_with(run)
  }
}

test "runs typed forwards stay whole, whatever is deleted or merged meanwhile" (seed: u32) {
  var world = World.after(seed, steps: 20)
  for who in 0..world.peers.size { world.catch_up(0, who) }
  for who in 0..world.peers.size { world.catch_up(who, 0) }

  // Each replica types values from its own million, and begins before it sees another's run.
  spot = world.rng.below(world.peers[0].sequence.size() + 1)
  var latest = List.filled_by(world.peers.size, who => 1_000_000 * (who + 1))
  for who, value in latest { world.peers[who].sequence.insert(spot, value) }

  for _ in 0..40 {
    who = world.rng.below(world.peers.size)
    other = world.rng.below(world.peers.size)
    news = world.peers[other].sequence.update_since(world.peers[who].sequence.version())
    edit sequence = world.peers[who].sequence
    shown = sequence.list()
    match world.rng.below(3) {
      0 => sequence.apply(news)
      1 => {
        // A run's latest element is spared, since its typist goes on from there.
        position = world.rng.below(shown.size)
        if not latest.has(shown[position]) { sequence.delete(position) }
      }
      else => {
        previous = shown.find(latest[who]) else panic("a run was lost")
        latest[who] += 1
        sequence.insert(previous + 1, latest[who])
      }
    }
  }

  merged = Sequence.restore(50, world.peers.map(peer => peer.sequence.full_update()))
  typed = merged.list().filter(value => value >= 1_000_000)
  expect typed.chunks_by(value => value / 1_000_000).size == world.peers.size
}

// These three pin the limit that README.md warns of. Fugue hangs a new element by the one shown
// before it, so a backwards run leaves its subtree when that neighbor changes.
test "a backwards run is split if the element before it is deleted partway through" {
  var ann = Sequence<Char>.new(2), bo = Sequence<Char>.new(1)
  ann.insert(0, '-')
  bo.apply(ann.full_update())

  type_word(edit bo, 1, "xy")
  ann.insert(1, 'b')
  ann.delete(0)
  ann.insert(0, 'a')

  ann.apply(bo.full_update())
  expect ann.list() == "axyb".char_list()
}

test "a backwards run is split if another's element arrives just before it partway through" {
  var ann = Sequence<Char>.new(3), bo = Sequence<Char>.new(2), cy = Sequence<Char>.new(1)
  type_word(edit bo, 0, "xy")
  cy.insert(0, '-')
  ann.insert(0, 'b')
  ann.apply(cy.full_update())
  ann.insert(1, 'a')

  ann.apply(bo.full_update())
  expect ann.list() == "-axyb".char_list()
}

test "a backwards run is split if a deleted element arrives just before it, unseen" {
  var ann = Sequence<Char>.new(1), bo = Sequence<Char>.new(2), cy = Sequence<Char>.new(3)
  ann.insert(0, '-')
  ann.delete(0)
  type_word(edit bo, 0, "xy")
  cy.insert(0, 'b')
  cy.apply(ann.full_update())
  expect cy.list() == ['b']
  cy.insert(0, 'a')

  cy.apply(bo.full_update())
  expect cy.list() == "axyb".char_list()
}

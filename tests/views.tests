import fugue { Sequence, Version, ViewError }
import ./model { Model }
import ./world { World }

test "a view is what a replica at that version showed, or is refused if edits are missing" (
  seed: u32,
) {
  var world = World.after(seed, steps: 80)
  for who in 0..world.peers.size { world.catch_up(0, who) }

  for snapshot in world.snapshots {
    expect world.peers[0].sequence.view(snapshot.version) == snapshot.shown

    behind = world.peers[1]
    if snapshot.version.counts.all((author, count) => behind.model.count_by(author) >= count) {
      expect behind.sequence.view(snapshot.version) == snapshot.shown
    } else {
      expect behind.sequence.view(snapshot.version) fails :missing_edits
    }
  }
}

test "any counts of edits are viewed as the model shows them, unless some would wait" (seed: u32) {
  var world = World.after(seed, steps: 50)

  peer = world.peers[0]
  for _ in 0..10 {
    var version = Version {}, model = Model { replica: 50 }
    for author, count in peer.sequence.version().counts {
      kept = count - world.rng.below(world.rng.between(1, count + 1))
      if kept > 0 { version.counts[author] = kept }
    }

    model.receive(peer.model.applied.filter(each => each.number < version.count_by(each.author)))
    if model.early.is_empty() {
      expect peer.sequence.view(version) == model.shown()
    } else {
      expect peer.sequence.view(version) fails :impossible_version
    }
  }
}

test "every version that a replica was at is found by its count of edits, even after a restart" (
  seed: u32,
) {
  var world = World.new(seed), seen = List<(Int, Version)>()
  for _ in 0..80 {
    if world.step() == 0 {
      seen.push((world.peers[0].model.applied.size, world.peers[0].sequence.version()))
    }
  }

  sequence = world.peers[0].sequence
  expect sequence.edit_count() == world.peers[0].model.applied.size
  for (count, version) in seen { expect sequence.version_after(count) == version }
}

test "the history can be replayed one edit at a time" {
  var text = Sequence<Char>.new(1)
  text.insert_all(0, "abc".char_list())
  text.delete(2)
  text.delete(1)
  text.insert(0, '!')

  frames = List.filled_by(text.edit_count() + 1, count => text.view(text.version_after(count)))
  expect frames == ["", "a", "ab", "abc", "ab", "a", "!a"].map(frame => frame.char_list())
}

expect "{ViewError.missing_edits}" != "{ViewError.impossible_version}"

// `changes` only takes the short way for a small share of a history, so these call it directly.

import ./tests/world { World, plain }

test "the changes since any earlier count of edits are the model's" (seed: u32) {
  var world = World.new(seed)
  for _ in 0..60 {
    who = world.step()
    peer = world.peers[who]
    total = peer.sequence.edit_count()
    count = total - world.rng.below(world.rng.between(1, total + 1))
    earlier = peer.sequence.version_after(count)

    expect peer.sequence.state.history.count_at(earlier) == count
    expect plain(
      peer.sequence.state.changes_after(
        count,
        proof_only(earlier),
        proof_only(peer.sequence.version()),
      )
    ) == peer.modeled_changes(earlier, peer.sequence.version())
  }
}

test "only a version that a replica was at has a count of edits" {
  var ann = Sequence<Char>.new(1), bo = Sequence<Char>.new(2), huge = Version {}
  ann.insert(0, 'a')
  bo.insert(0, 'b')
  expect ann.state.history.count_at(bo.version()) is none
  ann.apply(bo.full_update())
  expect ann.state.history.count_at(bo.version()) is none
  expect ann.state.history.count_at(ann.version()) == 2

  for replica in 0..300 { huge.counts[u64(replica)] = 1 << 56 }
  expect ann.changes(huge, ann.version()) fails :missing_edits
}

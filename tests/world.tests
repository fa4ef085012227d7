// Several replicas that edit at random and exchange updates over a bad network. Each has a model
// beside it, and the two are compared after every step.

import fugue { Sequence, Step, Version }
import random
import ./model { Edit, Model }

pub data Peer { sequence: Sequence<Int>, model: Model, caret: Int = 0 }

// Once it's posted, a message can reach any replica, at any time and any number of times.
pub data Message { update: List<u8>, edits: List<Edit> }

// What a replica showed at some moment.
pub data Snapshot { version: Version, shown: List<Int> }

pub data World {
  rng: random.Rng,
  peers: List<Peer>,
  messages: List<Message> = [],
  snapshots: List<Snapshot> = [Snapshot { version: Version {}, shown: [] }],
  last_value: Int = 0,

  // The chance that an edit is a paste or a cut, which may span several of the index's pieces.
  long_chance: F64,
}

pub fn World.new(seed: u32) -> World {
  var rng = random.new(seed)
  ids = rng.sample<u64>([0, 1, 2, 300, u64.max_value()], rng.between(2, 4))
  World {
    rng,
    peers: ids.map(id => Peer { sequence: Sequence.new(id), model: Model { replica: id } }),
    long_chance: if rng.chance(0.3) { 0.1 } else { 0.0 },
  }
}

// Returns a world that already has a random history.
pub fn World.after(seed: u32, steps: Int) -> World {
  var world = World.new(seed)
  world.run(steps)
  world
}

pub fn World.run(edit self, steps: Int) {
  for _ in 0..steps { _ = @step() }
}

// Takes one random step, and returns the index of the peer that took it.
pub fn World.step(edit self) -> Int {
  who = @rng.below(@peers.size)
  match @rng.below(11) {
    0..=3 => @insert(who)
    4..=5 => @delete(who)
    6..=7 if not @messages.is_empty() => {
      // Favoring the latest messages makes them overtake the others.
      recent = @messages.last_items(@rng.between(1, 12))
      @deliver(who, recent[@rng.below(recent.size)])
    }
    8 => @messages.push(@message(who, @pick_version(who)))
    9 => @restart(who)
    else => @catch_up(who, @rng.below(@peers.size))
  }

  @snapshots.push(Snapshot {
    version: @peers[who].sequence.version(),
    shown: @peers[who].sequence.list(),
  })

  @peers[who].check()
  who
}

// Edits are mostly where the last one was or at an end, so that they form runs and collide.
fn World.pick_position(edit self, who: Int) -> Int {
  size = @peers[who].sequence.size()
  match @rng.below(6) {
    0 => 0
    1 => size
    2 => @rng.below(size + 1)
    else => min(@peers[who].caret, size)
  }
}

// Returns a version that some replica reported, or one that may be partway through an edit.
pub fn World.pick_version(edit self, who: Int) -> Version {
  if @rng.chance(0.5) { return @snapshots[@rng.below(@snapshots.size)].version }
  @peers[who].sequence.version_after(@rng.below(@peers[who].sequence.edit_count() + 1))
}

fn World.insert(edit self, who: Int) {
  position = @pick_position(who)
  count = if @rng.chance(@long_chance) { @rng.between(4, 300) } else { @rng.between(1, 3) }
  values = List.filled_by(count, offset => @last_value + 1 + offset)
  @last_value += values.size

  edit peer = @peers[who]
  before = peer.sequence.version()
  peer.sequence.insert_all(position, values)
  peer.model.insert_all(position, values)
  peer.caret = position + if @rng.chance(0.7) { values.size } else { 0 }
  @messages.push(@message(who, before))
}

fn World.delete(edit self, who: Int) {
  end = @pick_position(who)
  longest = if @rng.chance(2.0 * @long_chance) { 400 } else { 6 }
  count = min(end, if longest == 6 and @rng.chance(0.7) { 1 } else { @rng.between(2, longest) })

  edit peer = @peers[who]
  before = peer.sequence.version()
  peer.sequence.delete(end - count, count)
  peer.model.delete(end - count, count)
  peer.caret = end - count
  @messages.push(@message(who, before))
}

fn World.restart(edit self, who: Int) {
  edit peer = @peers[who]
  saved = fugue.encode_update(peer.sequence.full_update())
  peer.sequence = Sequence.restore(peer.model.replica, [fugue.decode_update<Int>(saved)])
}

pub fn World.message(self, who: Int, since: Version) -> Message {
  update = @peers[who].sequence.update_since(since)
  edits = @peers[who].model.applied.filter(each => each.number >= since.count_by(each.author))
  expect update.edit_count() == edits.size
  Message { update: fugue.encode_update(update), edits }
}

pub fn World.deliver(edit self, who: Int, message: Message) {
  @peers[who].sequence.apply(fugue.decode_update<Int>(message.update))
  @peers[who].model.receive(message.edits)
}

pub fn World.catch_up(edit self, who: Int, source: Int) {
  @deliver(who, @message(source, @peers[who].sequence.version()))
  expect @peers[who].sequence.version().includes(@peers[source].sequence.version())
}

pub fn Peer.check(self) {
  expect @sequence.list() == @model.shown()
  expect @sequence.waiting_count() == @model.early.size

  var version = Version {}
  for each in @model.applied { version.counts[each.author] = each.number + 1 }
  expect @sequence.version() == version
}

// Puts steps in the model's form.
pub fn plain(steps: [Step<Int>]) -> List<model.Step> {
  steps.map(step => model.Step {
    is_removal: step.kind is :remove,
    position: step.position,
    values: step.values,
    by: step.by,
  })
}

pub fn Peer.modeled_changes(self, first: Version, second: Version) -> List<model.Step> {
  @model.changes(
    @model.at(author => first.count_by(author)),
    @model.at(author => second.count_by(author)),
  )
}

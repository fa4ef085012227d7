import fugue { Sequence, Step, Update, Version }
import ./world { World, plain }

fn words(steps: [Step<Char>]) -> Text {
  steps
    .map(step => {
      who = if step.by is some(replica) { "{replica}" } else { "nobody" }
      "{step.kind} {step.values.map(letter => "{letter}").join("")} at {step.position} by {who}"
    })
    .join("; ")
}

fn between(text: Sequence<Char>, first: Version, second: Version) -> Text {
  words(text.changes(first, second))
}

// Merges an update, and says what it changed.
fn take_in(edit text: Sequence<Char>, update: Update<Char>) -> Text {
  before = text.version()
  text.apply(update)
  between(text, before, text.version())
}

// Ann types some letters, and Bo and Cy get them.
fn sharing(letters: Str) -> (Sequence<Char>, Sequence<Char>, Sequence<Char>) {
  var ann = Sequence<Char>.new(1)
  ann.insert_all(0, letters.char_list())
  typed = ann.full_update()
  (ann, Sequence.restore(2, [typed]), Sequence.restore(3, [typed]))
}

test "an update's changes are given once, and can be undone" {
  var (ann, bo, _) = sharing("the cat sat")
  a = ann.version()
  bo.delete(4, 3)
  bo.insert_all(4, "dog".char_list())
  bo.insert(11, '!')

  expect take_in(edit ann, bo.update_since(a))
    == "remove cat at 4 by 2; insert dog at 4 by 2; insert ! at 11 by 2"
  expect take_in(edit ann, bo.update_since(a)) == ""
  expect between(ann, bo.version(), a)
    == "remove dog at 4 by nobody; insert cat at 4 by 1; remove ! at 11 by nobody"
}

test "only the net change counts, and equal values are told apart" {
  var (ann, bo, _) = sharing("aa")
  bo.insert_all(1, "xyz".char_list())
  bo.delete(2)
  bo.delete(0)
  bo.insert(0, 'a')

  expect bo.list() == "axza".char_list()
  expect take_in(edit ann, bo.full_update()) == "remove a at 0 by 2; insert axz at 0 by 2"
}

test "a removal is by the lowest identity that deleted the element" {
  var (ann, bo, cy) = sharing("abcde")
  a = ann.version()
  cy.delete(1, 3)
  bo.delete(2, 2)

  expect take_in(edit ann, cy.update_since(a)) == "remove bcd at 1 by 3"
  expect take_in(edit ann, bo.update_since(a)) == ""
  expect between(ann, a, ann.version()) == "remove b at 1 by 3; remove cd at 1 by 2"
  expect between(ann, bo.version(), ann.version()) == "remove b at 1 by 3"
}

test "an edit that waits is no change until it takes effect" {
  var (ann, bo, _) = sharing("")
  bo.insert_all(0, "ab".char_list())
  (first, sent) = (bo.full_update(), bo.version())
  bo.insert(2, 'c')

  expect take_in(edit ann, bo.update_since(sent)) == ""
  expect take_in(edit ann, first) == "insert abc at 0 by 2"
}

test "a refused update makes no change" {
  var (ann, bo, _) = sharing("ab"), twin = Sequence<Char>.new(1)
  twin.insert_all(0, "xyz".char_list())
  bo.delete(0)
  bo.apply(twin.full_update())

  before = ann.version()
  expect ann.apply(bo.full_update()) fails fugue.UnknownOwnEdits { replica: 1 }
  expect between(ann, before, ann.version()) == ""
}

// In "<>", Bo types "xy", while Cy types "pq" at the same spot and deletes the ">".
fn concurrent() -> (Sequence<Char>, Sequence<Char>, Sequence<Char>) {
  var (ann, bo, cy) = sharing("<>")
  bo.insert_all(1, "xy".char_list())
  cy.insert_all(1, "pq".char_list())
  cy.delete(3)
  (ann, bo, cy)
}

test "versions may be concurrent, and the changes from the empty one say who wrote what" {
  var (ann, bo, cy) = concurrent()
  ann.apply(bo.full_update())
  ann.apply(cy.full_update())
  if each(false, true) { ann = Sequence.restore(4, [ann.full_update()]) }

  expect ann.list() == "<xypq".char_list()
  expect between(ann, bo.version(), cy.version())
    == "remove xy at 1 by nobody; remove > at 1 by 3; insert pq at 1 by 3"
  expect between(ann, Version {}, ann.version())
    == "insert < at 0 by 1; insert xy at 1 by 2; insert pq at 3 by 3"
}

test "a version is refused as a view would refuse it, the first before the second" {
  var (ann, bo, cy) = concurrent(), x = Version {}
  ann.apply(bo.full_update())
  (b, c) = (bo.version(), cy.version())
  x.counts[2] = 2

  expect ann.changes(b, c) fails :missing_edits
  expect ann.changes(b, x) fails :impossible_version
  expect ann.changes(x, x) fails :impossible_version
  expect ann.changes(x, b) fails :impossible_version
  expect ann.changes(x, c) fails :impossible_version
  expect ann.changes(c, x) fails :missing_edits
  expect ann.changes(c, b) fails :missing_edits
  expect ann.changes(b, b).is_empty()
}

// No two elements of a World have the same value.
fn check_steps(steps: [Step<Int>], before: [Int], after: [Int]) {
  var buffer = copy before
  kept = Set.of(before).intersection(Set.of(after))
  for Step { kind, position, values, .. } in steps {
    expect not values.is_empty() and not values.any(value => kept.has(value))
    match kind {
      :remove => {
        expect buffer[position..position + values.size] == values
        buffer.remove_range(position, position + values.size)
      }
      :insert => buffer.replace_range(position, position, values)
    }
  }

  expect buffer == after
}

test "any two versions have the model's steps, on every replica that can view them" (seed: u32) {
  var world = World.after(seed, steps: 60)
  for who in 0..world.peers.size { world.catch_up(0, who) }

  for _ in 0..8 {
    first = world.pick_version(world.rng.below(world.peers.size))
    second = world.pick_version(world.rng.below(world.peers.size))
    whole = world.peers[0].sequence
    steps = whole.changes(first, second)
    check_steps(steps, whole.view(first), whole.view(second))
    expect plain(steps) == world.peers[0].modeled_changes(first, second)

    for peer in world.peers[1..] {
      if peer.sequence.version().includes(first) and peer.sequence.version().includes(second) {
        expect peer.sequence.changes(first, second) == steps
      } else {
        expect peer.sequence.changes(first, second) fails :missing_edits
      }
    }
  }
}

// In a long history each update is a small share, and `changes` then goes by just its edits.
test "an update makes the same changes in a long history, whatever order it comes in" (seed: u32) {
  var world = World.after(seed, steps: 80)
  var short = Sequence<Int>.new(50), long = Sequence<Int>.new(51)
  long.insert_all(0, List.filled(20_000, 0))
  long.delete(0, 20_000)

  var updates = (world.messages + world.messages).map(message => message.update)
  world.rng.shuffle(edit updates)
  var answers = List<(Version, Version, List<Step<Int>>)>()
  for update in updates {
    (shown, short_was, long_was) = (long.list(), short.version(), long.version())
    short.apply(fugue.decode_update<Int>(update))
    long.apply(fugue.decode_update<Int>(update))

    steps = long.changes(long_was, long.version())
    check_steps(steps, shown, long.list())
    expect steps == short.changes(short_was, short.version())
    answers.push((long_was, long.version(), steps))
  }

  // The answers stay the same once the replica has moved on.
  for (first, second, steps) in answers { expect long.changes(first, second) == steps }
}

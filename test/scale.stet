// Runs long histories of the shapes that could make a step take linear time, checks the results,
// and prints the times. A step that had become linear would take many minutes here.

import fugue { Sequence, Step, Update, Version }
import random

const million = 1_000_000
const time_limit = 60s

data Failed { job: Text, why: Text }

fn timed(
  job: Str,
  is_right: fn() -> Bool fails fugue.UnknownOwnEdits | fugue.Contradiction | fugue.TooManyWaiting | fugue.ViewError | fugue.DecodeError,
  limit: Duration = time_limit,
) {
  started = Clock.monotonic()
  if not is_right() { fail Failed { job, why: "the result is wrong" } }

  elapsed = Clock.monotonic() - started
  Console.print("{"{elapsed.ms()}".pad_start(6)} ms  {job}")
  if elapsed > limit { fail Failed { job, why: "it took {elapsed}" } }
}

fn counts_up(values: [Int], size: Size) -> Bool { values == List.filled_by(size, index => index) }

fn typing() {
  var forwards = Sequence<Int>.new(1), backwards = Sequence<Int>.new(1)
  timed("type 10,000,000 elements, one at a time", () => {
    for value in 0..10 * million { forwards.insert(value, value) }
    forwards.size() == 10 * million
  })

  timed("delete 1,000,000 of them, scattered", () => {
    for position in 0..million { forwards.delete(position * 9) }
    forwards.size() == 9 * million and forwards.get(9) == 11
  })

  timed("type 1,000,000 backwards", () => {
    for value in reverse 0..million { backwards.insert(0, value) }
    counts_up(backwards.list(), million)
  })
}

fn random_edits() {
  var rng = random.new(1), sequence = Sequence<Int>.new(1)
  timed("make 1,000,000 edits at random positions", () => {
    for value in 0..million {
      if value % 4 == 3 {
        sequence.delete(rng.below(sequence.size()))
      } else {
        sequence.insert(rng.below(sequence.size() + 1), value)
      }
    }

    sequence.size() == million / 2
  })

  shown = sequence.list()
  timed("encode, decode and merge them", () => {
    sent = fugue.encode_update(sequence.full_update())
    Sequence.restore(2, [fugue.decode_update<Int>(sent)]).list() == shown
  })

  timed("make and find 500,000 cursors", () => {
    for position in 0..shown.size {
      if sequence.position_of(sequence.cursor_at(position)) != position { return false }
    }

    true
  })

  timed(
    "view the version halfway through",
    () => sequence.view(sequence.version_after(million / 2)).size == million / 4,
  )
}

// Returns an update for one insertion.
fn insert_and_send(edit sequence: Sequence<Int>, position: Int, value: Int) -> Update<Int> {
  before = sequence.version()
  sequence.insert(position, value)
  sequence.update_since(before)
}

fn late_delivery() {
  var writer = Sequence<Int>.new(1), reader = Sequence<Int>.new(2)
  updates = List.filled_by(million, value => insert_and_send(edit writer, value, value))
  timed("merge 1,000,000 updates, last first", () => {
    for update in reverse updates { reader.apply(update) }
    counts_up(reader.list(), million)
  })
}

fn wide_tree() {
  var rng = random.new(2), merged = Sequence<Int>.new(million)
  var updates = List.filled_by(100_000, value => {
    var author = Sequence<Int>.new(u64(value))
    insert_and_send(edit author, 0, value)
  })

  rng.shuffle(edit updates)
  timed("merge 100,000 replicas that all inserted at one spot", () => {
    for update in updates { merged.apply(update) }
    counts_up(merged.list(), 100_000)
  })
}

// The follower adds to each of the leader's elements before the next arrives, so each of its edits
// has to be placed past the whole rest of the leader's run.
fn deep_tree() {
  var leader = Sequence<Int>.new(1), follower = Sequence<Int>.new(2)
  for position in 0..million / 2 {
    follower.apply(insert_and_send(edit leader, position, position))
    follower.insert(position + 1, million - 1 - position)
  }

  timed("merge 500,000 siblings of the elements of one long run", () => {
    leader.apply(follower.update_since(leader.version()))
    counts_up(leader.list(), million)
  })
}

// Each of these edits is longer than the longest run that the format has.
fn paste_and_cut() {
  var writer = Sequence<Int>.new(1), editor = Sequence<Int>.new(2), reader = Sequence<Int>.new(3)
  values = List.filled_by(3 * million, value => value)
  timed("paste 3,000,000 elements, cut 2,000,000, and merge the cut first", () => {
    writer.insert_all(0, values)
    paste = fugue.decode_update<Int>(fugue.encode_update(writer.full_update()))
    editor.apply(paste)
    in_cut = editor.cursor_at(2 * million)
    editor.delete(7, 2 * million)
    cut = fugue.decode_update<Int>(fugue.encode_update(editor.update_since(writer.version())))

    reader.apply(cut)
    if reader.waiting_count() != 2 * million or reader.size() != 0 { return false }
    reader.apply(paste)
    kept = values[..7] + values[2 * million + 7..]
    reader.list() == kept
      and editor.list() == kept
      and reader.waiting_count() == 0
      and reader.position_of(in_cut) == 7
      and reader.view(writer.version()) == values
      and reader.view(editor.version()) == kept
  })
}

// Merges an update, and returns the changes that it made.
fn take_in(edit sequence: Sequence<Int>, update: Update<Int>) -> List<Step<Int>> {
  before = sequence.version()
  sequence.apply(update)
  sequence.changes(before, sequence.version())
}

// One edit, as the update that carries it and the step that its author saw.
data Keystroke { update: Update<Int>, step: Step<Int> }

// Makes single edits at scattered positions. Every third is a deletion, and the others each insert
// a value that the sequence hasn't had.
fn keystrokes(edit sequence: Sequence<Int>, edit rng: random.Rng, count: Size) -> List<Keystroke> {
  List.filled_by(count, done => {
    before = sequence.version()
    step = if done % 3 == 2 {
      position = rng.below(sequence.size())
      removed = sequence.slice(position, position + 1)
      sequence.delete(position)
      Step { kind: :remove, position, values: removed, by: sequence.replica }
    } else {
      (position, value) = (rng.below(sequence.size() + 1), Int(sequence.edit_count()))
      sequence.insert(position, value)
      Step { kind: :insert, position, values: [value], by: sequence.replica }
    }

    Keystroke { update: sequence.update_since(before), step }
  })
}

fn remote_keystrokes() {
  var rng = random.new(3), ann = Sequence<Int>.new(1)
  for value in 0..million { ann.insert(rng.below(value + 1), value) }
  shared = ann.version()

  var bo = Sequence.restore(2, [ann.full_update()])
  sent = keystrokes(edit bo, edit rng, 100_000)
  timed("merge 100,000 keystrokes into 1,000,000 elements, and get each one's changes", () => {
    for Keystroke { update, step } in sent {
      if take_in(edit ann, update) != [step] { return false }
    }

    true
  }, limit: 5s)

  timed("view the versions before and after those", () => {
    ann.view(shared).size == million and ann.view(ann.version()).size == bo.size()
  })

  timed("get the changes from the later to the earlier", () => {
    growth(ann.changes(ann.version(), shared)) == million - bo.size()
  })

  timed("say who wrote what", () => growth(ann.changes(Version {}, ann.version())) == bo.size())
}

fn growth(steps: [Step<Int>]) -> Int {
  steps.sum(step => if step.kind is :insert { step.values.size } else { -step.values.size })
}

// Each update has to be put in order across 3,000,000 deleted elements, and deletes one of them
// again.
fn edits_around_a_cut() {
  var ann = Sequence<Int>.new(1)
  ann.insert_all(0, List.filled_by(3 * million + 200_000, value => value))
  var bo = Sequence.restore(2, [ann.full_update()])
  ann.delete(100_000, 3 * million)

  timed("get the changes of 100,000 updates that span a long cut", () => {
    for done in 0..100_000 {
      (before, left) = (bo.version(), 99_999 - done)
      bo.delete(left + 1 + 3 * million - done)
      bo.delete(left, 2)
      values = [left, 3 * million + 100_000 + done]
      if take_in(edit ann, bo.update_since(before))
          != [Step { kind: :remove, position: left, values, by: 2 }] {
        return false
      }
    }

    ann.size() == 0
  })
}

// Returns the number that a limit of 0 refuses an update with, or none if it's taken in.
fn refusal(edit sequence: Sequence<Int>, update: Update<Int>) -> Int? {
  sequence.apply_limited(update, 0) catch fugue.TooManyWaiting(refused) { return refused.count }
  none
}

fn lost_keystroke() {
  var rng = random.new(4), ann = Sequence<Int>.new(1)
  for value in 0..million { ann.insert(rng.below(value + 1), value) }
  var bo = Sequence.restore(2, [ann.full_update()]), cy = Sequence.restore(3, [ann.full_update()])
  from_cy = keystrokes(edit cy, edit rng, 100_001)
  for each in from_cy[1..] { ann.apply(each.update) }

  from_bo = keystrokes(edit bo, edit rng, 100_000)
  timed("merge 100,000 keystrokes under a limit, while 100,000 other edits wait", () => {
    for each in from_bo { ann.apply_limited(each.update, 0) }
    ann.waiting_count() == 100_000 and ann.version() == bo.version()
  }, limit: 5s)

  later = keystrokes(edit cy, edit rng, 100_000)
  timed("refuse 100,000 more that would wait, and take 100,000 repeats", () => {
    for at, each in later {
      if refusal(edit ann, each.update) != 100_001 { return false }
      ann.apply_limited(from_cy[at + 1].update, 0)
    }

    ann.waiting_count() == 100_000
  }, limit: 5s)

  timed("free those that wait, and catch up, under a limit", () => {
    ann.apply_limited(from_cy[0].update, 0)
    if ann.waiting_count() != 0 { return false }
    ann.apply_limited(cy.update_since(ann.version()), 0)
    ann.version().includes(cy.version())
  })

  timed("merge all 1,300,001 edits as one update, under a limit", () => {
    var reader = Sequence<Int>.new(4)
    reader.apply_limited(ann.full_update(), 0)
    reader.list() == ann.list()
  })
}

// Each keystroke brings the element that the others wait for closer, and only the last frees them.
fn waiting_crowd() {
  var writer = Sequence<Int>.new(million), reader = Sequence<Int>.new(million + 1)
  typed = List.filled_by(100_000, value => insert_and_send(edit writer, value, value))
  saved: List<Update<Int>> = [writer.full_update()]
  for value in 0..20_000 {
    var author = Sequence.restore(u64(value), saved)
    author.insert(100_000, 100_000 + value)
    reader.apply(author.update_since(writer.version()))
  }

  timed("merge 100,000 keystrokes under a limit, while 20,000 replicas wait for the last", () => {
    for update in typed { reader.apply_limited(update, 0) }
    counts_up(reader.list(), 120_000)
  }, limit: 5s)
}

fn repeated_edits() {
  var rng = random.new(5), ann = Sequence<Int>.new(1), bo = Sequence<Int>.new(2)
  sent = keystrokes(edit ann, edit rng, million)
  for each in sent { bo.apply(each.update) }
  whole = ann.update_since(Version {})
  timed("take 1,000,000 repeats as one update, and 100,000 one by one", () => {
    bo.apply(whole)
    for each in sent[..100_000] { bo.apply(each.update) }
    bo.list() == ann.list()
  }, limit: 5s)

  var cy = Sequence<Int>.new(3)
  for each in sent[1..] { cy.apply(each.update) }
  timed("take the same under a limit while they wait, and free them", () => {
    for each in sent[1..100_000] { cy.apply_limited(each.update, 0) }
    cy.apply_limited(whole, 0)
    cy.list() == ann.list()
  })
}

fn main() {
  typing()
  random_edits()
  late_delivery()
  wide_tree()
  deep_tree()
  paste_and_cut()
  remote_keystrokes()
  edits_around_a_cut()
  lost_keystroke()
  waiting_crowd()
  repeated_edits()
}

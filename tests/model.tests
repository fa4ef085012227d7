// A replica as the spec and the Fugue paper describe it: one record for each edit, and a walk of
// the whole tree for each question. It uses nothing of the package's.
//
// Every value is a different positive number, so a value also names its element. The root is 0.

pub data Node { value: Int, parent: Int, is_left: Bool }
pub type Change = insert(Node) | delete(Int)
pub data Edit { author: u64, number: Int, change: Change }

pub type Children = Map<(Int, Bool), List<(u64, Int)>>

pub data Model {
  replica: u64,
  applied: List<Edit> = [],
  early: List<Edit> = [],

  // These three are worked out from `applied`, and kept so that long edits are quick to model.
  counts: Map<u64, Int> = Map(),
  inserted: Set<Int> = Set.of([0]),
  children: Children = Map(),
}

fn walk(children: Children, value: Int, edit out: List<Int>) {
  if children.get((value, true)) is some(left) {
    for (_, child) in left.sorted() { walk(children, child, edit out) }
  }

  out.push(value)
  if children.get((value, false)) is some(right) {
    for (_, child) in right.sorted() { walk(children, child, edit out) }
  }
}

// Lists the root and then all the elements, including the deleted ones.
pub fn Model.everything(self) -> List<Int> {
  var out = List<Int>()
  walk(@children, 0, edit out)
  out
}

pub fn Model.shown(self) -> List<Int> {
  var hidden = Set.of([0])
  for change in @applied {
    if change.change is :delete(value) { hidden.add(value) }
  }

  @everything().filter(value => not hidden.has(value))
}

pub fn Model.insert_all(edit self, position: Int, values: [Int]) {
  var previous = if position == 0 { 0 } else { @shown()[position - 1] }
  for value in values {
    @insert_after(previous, value)
    previous = value
  }
}

fn Model.insert_after(edit self, previous: Int, value: Int) {
  if not @children.has((previous, false)) {
    return @make(:insert(Node { value, parent: previous, is_left: false }))
  }

  everything = @everything()
  index = everything.find(previous) else panic("a shown element is in the tree")
  @make(:insert(Node { value, parent: everything[index + 1], is_left: true }))
}

pub fn Model.delete(edit self, position: Int, count: Int) {
  shown = @shown()
  for value in shown[position..position + count] { @make(:delete(value)) }
}

fn Model.make(edit self, change: Change) {
  @apply(Edit { author: @replica, number: @count_by(@replica), change })
}

fn Model.apply(edit self, each: Edit) {
  @applied.push(each)
  @counts.increment(each.author)
  :insert(node) = each.change else return
  @inserted.add(node.value)
  @children.get_or_insert((node.parent, node.is_left), []).push((each.author, node.value))
}

pub fn Model.count_by(self, author: u64) -> Int { @counts.get(author) else 0 }

pub fn Model.receive(edit self, edits: [Edit]) {
  held = Set.of(@early)
  @early.extend(edits.filter(each => each.number >= @count_by(each.author) and not held.has(each)))
  while @early.any(each => @is_ready(each)) {
    for each in replace(edit @early, []).sorted_by(each => each.number) {
      if @is_ready(each) { @apply(each) } else { @early.push(each) }
    }
  }
}

// Returns the number that a refusal under a limit gives, or none if the edits are taken in.
pub fn Model.receive_limited(edit self, edits: [Edit], limit: Int) -> Int? {
  var after = copy self
  after.receive(edits)
  if after.early.size > limit and after.early.size > @early.size { return after.early.size }

  self = after
  none
}

fn Model.is_ready(self, candidate: Edit) -> Bool {
  candidate.number == @count_by(candidate.author) and @inserted.has(candidate.need())
}

// Returns the element that an edit is attached to or deletes.
pub fn Edit.need(self) -> Int {
  match @change {
    :insert(node) => node.parent
    :delete(value) => value
  }
}

// A step from one version to another. `by` is none if it's by nobody.
pub data Step { is_removal: Bool, position: Int, values: List<Int>, by: u64? }

// Returns a replica that has just these counts of this one's edits.
pub fn Model.at(self, count_by: fn(u64) -> Int) -> Model {
  var past = Model { replica: @replica }
  past.receive(@applied.filter(each => each.number < count_by(each.author)))
  past
}

// Lists the steps between two replicas whose edits this one has.
pub fn Model.changes(self, first: Model, second: Model) -> List<Step> {
  (before, after) = (Set.of(first.shown()), Set.of(second.shown()))
  var inserters = Map<Int, u64>(), deleters = Map<Int, List<u64>>()
  for each in second.applied {
    match each.change {
      :insert(node) => inserters[node.value] = each.author
      :delete(value) => deleters.get_or_insert(value, []).push(each.author)
    }
  }

  var steps = List<Step>(), position = 0
  everything = @everything()
  for gap in everything.split_where(value => before.has(value) and after.has(value)) {
    removed = gap.filter(value => before.has(value))
    for values in removed.chunks_by(value => deleters.get(value)?.min()) {
      steps.push(Step { is_removal: true, position, values, by: deleters.get(values[0])?.min() })
    }

    inserted = gap.filter(value => after.has(value))
    for values in inserted.chunks_by(value => inserters.get(value)) {
      steps.push(Step { is_removal: false, position, values, by: inserters.get(values[0]) })
      position += values.size
    }

    position += 1
  }

  steps
}

// What an edit does, whatever its value. An element is named by its author and by how many elements
// that author had inserted before it, so that two histories can be compared. The root is none.
pub data Effect { is_deletion: Bool, element: (u64, Int)?, is_left: Bool }

// An edit is typed on if it's attached to the right of its author's latest element, or of the root
// if there's none. An update then says just that, and doesn't name the element.
pub data Account { effect: Effect, is_typed_on: Bool }

// Each is under its edit's author and number.
pub type Accounts = Map<(u64, Int), Account>

// Describes each edit that has taken effect.
pub fn Model.accounts(self) -> Accounts {
  var accounts = Accounts()
  var names = Map<Int, (u64, Int)>(), latest = Map<u64, (u64, Int)>()
  for each in @applied {
    effect = Effect {
      is_deletion: each.change is :delete(_),
      element: names.get(each.need()),
      is_left: each.change is :insert(node) and node.is_left,
    }

    previous = copy latest.get(each.author)
    is_typed_on = effect == Effect { is_deletion: false, element: previous, is_left: false }
    accounts[(each.author, each.number)] = Account { effect, is_typed_on }
    if each.change is :insert(node) {
      name = (each.author, previous.map(name => name.1 + 1) else 0)
      names[node.value] = name
      latest[each.author] = name
    }
  }

  accounts
}

// Whether a replica that holds one edit refuses another with the same author and number.
fn Account.is_contradicted_by(self, given: Account, is_waiting: Bool) -> Bool {
  // A replica only knows where an edit that's typed on goes once it has taken effect there.
  if given.is_typed_on or (@is_typed_on and is_waiting) { return @is_typed_on != given.is_typed_on }
  @effect != given.effect
}

// Returns the lowest identity under which one of some edits contradicts one that's here. `held`
// describes the edits here, and `given` the others.
pub fn Model.lowest_contradicted(self, held: Accounts, edits: [Edit], given: Accounts) -> u64? {
  waiting = Set.of(@early.map(early => (early.author, early.number)))
  edits
    .filter(sent => {
      key = (sent.author, sent.number)
      if sent.number >= @count_by(sent.author) and not waiting.has(key) { return false }

      mine = held.get(key) else panic("every edit here is described")
      theirs = given.get(key) else panic("every edit that's sent is described")
      mine.is_contradicted_by(theirs, waiting.has(key))
    })
    .map(sent => sent.author)
    .min()
}

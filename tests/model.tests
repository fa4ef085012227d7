// A replica as the spec and the Fugue paper describe it: one record for each edit, and a walk of
// the whole tree for each question. It uses nothing of the package's.
//
// Every value is a different positive number, so a value also names its element. The root is 0.

pub data Node { value: Int, parent: Int, is_left: Bool }
pub type Change = insert(Node) | delete(Int)
pub data Edit { author: u64, number: Int, change: Change }

pub data Model { replica: u64, applied: List<Edit> = [], early: List<Edit> = [] }

type Children = Map<(Int, Bool), List<(u64, Int)>>

fn Model.children(self) -> Children {
  var children = Children()
  for change in @applied {
    :insert(node) = change.change else continue
    children.get_or_insert((node.parent, node.is_left), []).push((change.author, node.value))
  }

  children
}

fn walk(children: Children, value: Int, edit out: List<Int>) {
  if children.get((value, true)) is some(left) {
    for (_, child) in left.sorted() { walk(children, child, edit out) }
  }

  out.push(value)
  if children.get((value, false)) is some(right) {
    for (_, child) in right.sorted() { walk(children, child, edit out) }
  }
}

// Lists the root and then all the elements, including the deleted ones.
pub fn Model.everything(self) -> List<Int> {
  var out = List<Int>()
  walk(@children(), 0, edit out)
  out
}

pub fn Model.shown(self) -> List<Int> {
  var hidden = Set.of([0])
  for change in @applied {
    if change.change is :delete(value) { hidden.add(value) }
  }

  @everything().filter(value => not hidden.has(value))
}

pub fn Model.insert(edit self, position: Int, value: Int) {
  previous = if position == 0 { 0 } else { @shown()[position - 1] }
  if not @children().has((previous, false)) {
    return @make(:insert(Node { value, parent: previous, is_left: false }))
  }

  everything = @everything()
  index = everything.find(previous) else panic("a shown element is in the tree")
  @make(:insert(Node { value, parent: everything[index + 1], is_left: true }))
}

pub fn Model.delete(edit self, position: Int) { @make(:delete(@shown()[position])) }

fn Model.make(edit self, change: Change) {
  @applied.push(Edit { author: @replica, number: @count_by(@replica), change })
}

pub fn Model.count_by(self, author: u64) -> Int { @applied.count(each => each.author == author) }

pub fn Model.receive(edit self, edits: [Edit]) {
  held = Set.of(@applied + @early)
  @early.extend(edits.filter(each => not held.has(each)))
  while @early.find_where(each => @is_ready(each)) is some(index) {
    @applied.push(@early.remove(index))
  }
}

fn Model.is_ready(self, candidate: Edit) -> Bool {
  needed = match candidate.change {
    :insert(node) => node.parent
    :delete(value) => value
  }

  candidate.number == @count_by(candidate.author)
    and (needed == 0 or @applied.any(each => each.change is :insert(node) and node.value == needed))
}

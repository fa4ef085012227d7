// The rules that compare two replicas, or one replica at two times. They hold for any replicas that
// the package's calls can make.
//
// Where one replica `has_edits_of` another, it has applied every edit that the other has, and they
// agree on what each of those was. That needs each identity to have been used by one replica.

part of fugue

spec fn Sequence.has_edits_of(self, other: Sequence<T>) -> Bool {
  every replica: ReplicaId {
    every number: Size {
      if other.state.history.edit_at(replica, number) is some(each) {
        identical(@state.history.edit_at(replica, number), some(each))
      }
    }
  }
}

// Replicas that have applied the same edits show the same sequence.
pub proof fn same_edits_show_the_same<T: Owned + Copy>(a: Sequence<T>, b: Sequence<T>) {
  require a.has_edits_of(b) and b.has_edits_of(a)
  claim if a.list() returns first and b.list() returns second { identical(first, second) }

  a.state.edits_extend(b.state)
  b.state.edits_extend(a.state)
  states_converge(a.state, b.state)
}

// No edit loses, repeats or reorders an element. A replica with more edits has each earlier
// element, once and in the same order, and shows each that nobody has deleted.
pub proof fn more_edits_keep_the_order<T: Owned + Copy>(earlier: Sequence<T>, later: Sequence<T>) {
  spec (tree, history) = (later.state.tree, later.state.history)

  require later.has_edits_of(earlier)

  claim earlier.state.tree.ids() == tree.ids().filter(id => earlier.state.history.has(id))
  claim tree.shown() == tree.ids().filter(id => not history.deletes(id))
  claim every id: ElementId { tree.ids().has(id) == history.has(id) }
  claim every at, id in tree.ids() { not tree.ids()[..at].has(id) }
  claim every id in earlier.state.tree.ids() {
    identical(history.value(id), earlier.state.history.value(id))
  }

  later.state.edits_extend(earlier.state)
  later.state.order_is_kept(earlier.state)
  later.state.shown_are_undeleted()
  earlier.state.shown_are_undeleted()
}

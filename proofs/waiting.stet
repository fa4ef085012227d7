// Why the waiting runs stand for a set of edits.

part of waiting

// Whether each run is under its own key with its own values, and no two overlap.
spec fn are_apart<T: Owned + Copy>(runs: HeldRuns<T>) -> Bool {
  opaque
  (every key: (ReplicaId, Size) {
    if runs.get(key) is some(held) {
      key == (held.run.replica, held.run.end()) and held.values.size == held.run.inserted_count()
    }
  })
    and every key: (ReplicaId, Size) {
      every later: (ReplicaId, Size) {
        if runs.has(key)
            and runs.get(later) is some(held)
            and key.0 == later.0
            and key.1 < later.1 {
          key.1 <= held.run.first
        }
      }
    }
}

// Finds the key of the run that has an edit.
spec fn key_of<T: Owned + Copy>(
  runs: HeldRuns<T>,
  replica: ReplicaId,
  number: Int,
) -> (ReplicaId, Size)? {
  opaque

  claim if runs.is_valid() and result is some(key) {
    runs.get(key) is some(held) and held.run.covers(replica, number)
  }

  claim if runs.is_valid() and result is none {
    every key: (ReplicaId, Size) {
      if runs.get(key) is some(held) { not held.run.covers(replica, number) }
    }
  }

  runs.entries().first_where(entry => entry.value.run.covers(replica, number))?.key
}

spec fn edit_in<T: Owned + Copy>(runs: HeldRuns<T>, replica: ReplicaId, number: Int) -> Edit<T>? {
  opaque
  held = try runs.get(try key_of(runs, replica, number))
  held.run.edit_at(held.values, replica, number)
}

proof fn edits_are_in_runs<T: Owned + Copy>(runs: HeldRuns<T>) {
  require runs.is_valid() and are_apart(runs)
  claim every key: (ReplicaId, Size) {
    every number: Size {
      if runs.get(key) is some(held) and held.run.covers(key.0, number) {
        identical(edit_in(runs, key.0, number), held.run.edit_at(held.values, key.0, number))
      }
    }
  }

  claim every replica: ReplicaId {
    every number: Size {
      (edit_in(runs, replica, number) is none) == (key_of(runs, replica, number) is none)
    }
  }
}

// Where no edit is waiting, no run overlaps.
proof fn gap_is_free<T: Owned + Copy>(runs: HeldRuns<T>, run: Run) {
  require runs.is_valid() and are_apart(runs)
  require every number in run.first..run.end() { edit_in(runs, run.replica, number) is none }
  claim every key: (ReplicaId, Size) {
    if runs.get(key) is some(held) and key.0 == run.replica {
      key.1 <= run.first or run.end() <= held.run.first
    }
  } by {
    edits_are_in_runs(runs)
  }
}

// One more run means just its edits more.
proof fn runs_differ_by<T: Owned + Copy>(
  more: HeldRuns<T>,
  fewer: HeldRuns<T>,
  added: (ReplicaId, Size),
) {
  require more.is_valid()
    and fewer.is_valid()
    and are_apart(more)
    and more.has(added)
    and not fewer.has(added)
  require every key: (ReplicaId, Size) { key == added or identical(more.get(key), fewer.get(key)) }
  claim are_apart(fewer)
  claim every replica: ReplicaId {
    every number: Size {
      if more.get(added) is some(held) and held.run.covers(replica, number) {
        edit_in(fewer, replica, number) is none
          and identical(
            edit_in(more, replica, number),
            held.run.edit_at(held.values, replica, number),
          )
      } else {
        identical(edit_in(more, replica, number), edit_in(fewer, replica, number))
      }
    }
  } by {
    edits_are_in_runs(more)
    edits_are_in_runs(fewer)
    prove key_of(fewer, replica, number)
      == if key_of(more, replica, number) == added { none } else { key_of(more, replica, number) }
  }
}

// Whether one of the first `count` runs has this edit.
spec fn is_in_first<T: Owned + Copy>(
  runs: HeldRuns<T>,
  count: Int,
  replica: ReplicaId,
  number: Int,
  each: Edit<T>,
) -> Bool {
  any index in 0..min(count, runs.entries().size) {
    identical(
      runs.entries()[index].value.run.edit_at(runs.entries()[index].value.values, replica, number),
      some(each),
    )
  }
}

proof fn entries_have_edits<T: Owned + Copy>(runs: HeldRuns<T>) {
  require runs.is_valid() and are_apart(runs)
  claim every replica: ReplicaId {
    every number: Size {
      every each: Edit<T> {
        is_in_first(runs, runs.entries().size, replica, number, each)
          == identical(edit_in(runs, replica, number), some(each))
      }
    }
  } by {
    edits_are_in_runs(runs)
    prove every entry in runs.entries() { identical(runs.get(entry.key), some(entry.value)) }
    if key_of(runs, replica, number) is some(key) {
      prove any entry in runs.entries() { entry.key == key }
    }
  }
}

internal proof fn Waiting.count_tells(self) {
  claim if @edit_count == 0 {
    every replica: ReplicaId {
      every number: Size { @edit_at(replica, number) is none }
    }
  }
}

// Names the edits of the first `count` runs.
spec fn ids_in<T: Owned + Copy>(runs: HeldRuns<T>, count: Int) -> SpecSet<EditId> {
  decreases count

  if count <= 0 or count > runs.entries().size { return SpecSet<EditId>() }
  run = runs.entries()[count - 1].value.run
  ids_in(runs, count - 1).union(edit_ids(run.replica, run.first, run.end()))
}

proof fn ids_are_counted<T: Owned + Copy>(runs: HeldRuns<T>, count: Int) {
  spec entries = runs.entries()

  require runs.is_valid() and are_apart(runs) and 0 <= count <= entries.size
  decreases count

  claim ids_in(runs, count).size() == entries[..count].sum(entry => entry.value.run.size)
  claim every id: EditId {
    ids_in(runs, count).has(id) == any at in 0..count { entries[at].value.run.covers(id.0, id.1) }
  }

  if count == 0 { return }
  spec run = entries[count - 1].value.run
  ids_are_counted(runs, count - 1)
  prove every entry in entries { identical(runs.get(entry.key), some(entry.value)) }
  prove every at in 0..count - 1 { entries[at].key != entries[count - 1].key }
  prove not ids_in(runs, count - 1).has_any(edit_ids(run.replica, run.first, run.end()))
}

// Names the edits that are waiting, so that they can be counted.
internal spec fn Waiting.ids(self) -> SpecSet<EditId> {
  opaque

  claim result.size() == @edit_count
  claim every id: EditId { result.has(id) == (@edit_at(id.0, id.1) is not none) }

  ids_are_counted(@runs, @runs.entries().size)
  edits_are_in_runs(@runs)
  prove every entry in @runs.entries() { identical(@runs.get(entry.key), some(entry.value)) }
  ids_in(@runs, @runs.entries().size)
}

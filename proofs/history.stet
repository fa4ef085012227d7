// Why the log stands for a list of deeds. Only how it stores and finds them is argued on the log.
// What follows from their order is in core/deeds.stet.

part of history

spec fn deeds_in(log: [Entry]) -> List<Deed> {
  opaque
  log.flat_map(entry => deeds_of(entry.run))
}

// Lists what one replica's edits in a log do.
spec fn actions_in(log: [Entry], replica: ReplicaId) -> List<Action> {
  actions_by(deeds_in(log), replica)
}

// Whether an entry's counts are those of the entries before it.
spec fn follows(entry: Entry, earlier: [Entry]) -> Bool {
  opaque
  entry.edits_before == deeds_in(earlier).size
    and entry.run.first == actions_in(earlier, entry.run.replica).size
    and entry.elements_before == insertions(actions_in(earlier, entry.run.replica)).size
}

spec fn is_counted(log: [Entry]) -> Bool {
  every at, entry in log { follows(entry, log[..at]) }
}

// Whether `entries` lists just the places of a replica's runs, in order.
spec fn is_index_of(entries: [Size], log: [Entry], replica: ReplicaId) -> Bool {
  opaque
  (every at in entries { at < log.size and log[at].run.replica == replica })
    and (every at, entry in log { entry.run.replica != replica or entries.has(at) })
    and every later in 0..entries.size {
      every index in 0..later { entries[index] < entries[later] }
    }
}

spec fn History.entries_of(self, replica: ReplicaId) -> List<Size> {
  if @authors.get(replica) is some(author) { author.entries } else { [] }
}

spec fn History.has_author_right(self, replica: ReplicaId) -> Bool {
  @count_by(replica) == @actions(replica).size
    and @inserted(replica).size == insertions(@actions(replica)).size
    and is_index_of(@entries_of(replica), @log, replica)
}

internal spec fn History.is_valid(self) -> Bool {
  opaque
  is_counted(@log)
    and @edit_count == @deeds().size
    and are_in_order(@deeds())
    and every replica: ReplicaId { @has_author_right(replica) }
}

internal proof fn History.counts_agree(self) {
  require @is_valid()
  claim every replica: ReplicaId {
    @count_by(replica) == @actions(replica).size
      and @inserted(replica).size == insertions(@actions(replica)).size
  }
}

internal proof fn History.deeds_agree(self) {
  require @is_valid()
  claim @deeds().size == @edit_count and are_in_order(@deeds())
  claim every id: ElementId { is_deleted_in(@deeds(), id) == @deletes(id) }

  actions_are_listed(@deeds())
}

// Says what one more entry adds.
proof fn log_steps(log: [Entry], at: Int) {
  require 0 <= at < log.size
  claim deeds_in(log[..at + 1]) == deeds_in(log[..at]) + deeds_of(log[at].run)
  claim deeds_in(log[..at + 1]).is_prefix_of(deeds_in(log))
  claim every replica: ReplicaId {
    actions_in(log[..at + 1], replica)
      == actions_in(log[..at], replica)
        + if log[at].run.replica == replica { log[at].run.actions() } else { [] }
  }

  prove deeds_in(log[..at + 1]) == deeds_in(log[..at]) + deeds_of(log[at].run)
}

// Whether `now` is `was` with a run at its end, in an entry of its own or joined to the last one.
spec fn is_logged(now: [Entry], was: [Entry], run: Run) -> Bool {
  if now.size == was.size + 1 {
    now[..was.size] == was and now[was.size].run == run and follows(now[was.size], was)
  } else {
    now.size == was.size > 0
      and now[..was.size - 1] == was[..was.size - 1]
      and now[was.size - 1].edits_before == was[was.size - 1].edits_before
      and now[was.size - 1].elements_before == was[was.size - 1].elements_before
      and now[was.size - 1].run.is_join_of(was[was.size - 1].run, run)
  }
}

proof fn run_is_logged(now: [Entry], was: [Entry], run: Run) {
  require is_counted(was) and is_logged(now, was, run)
  claim is_counted(now) and deeds_in(now) == deeds_in(was) + deeds_of(run)

  spec last = now.size - 1
  log_steps(now, last)
  if now.size == was.size { log_steps(was, last) }
}

proof fn recording_keeps_validity<T: Owned + Copy>(
  was: History<T>,
  now: History<T>,
  run: Run,
  values: [T],
) {
  require was.is_valid() and was.is_ready(run) and values.size == run.inserted_count()
  require is_logged(now.log, was.log, run) and now.edit_count == was.edit_count + run.size
  require every replica: ReplicaId {
    if replica == run.replica {
      now.count_by(replica) == run.end()
        and identical(now.inserted(replica), was.inserted(replica) + values)
        and now.entries_of(replica)
          == was.entries_of(replica)
            + if now.log.size > was.log.size { [now.log.size - 1] } else { [] }
    } else {
      now.count_by(replica) == was.count_by(replica)
        and identical(now.inserted(replica), was.inserted(replica))
        and now.entries_of(replica) == was.entries_of(replica)
    }
  }

  claim now.is_valid() and now.has_recorded(was, run, values)
  claim now.deeds() == was.deeds() + deeds_of(run)

  was.counts_agree()
  run_is_logged(now.log, was.log, run)
  run_stays_in_order(was.deeds(), run)
  prove every at in 0..was.log.size { now.log[at].run.replica == was.log[at].run.replica }

  prove every replica: ReplicaId { now.has_author_right(replica) } by {
    prove was.has_author_right(replica)
  }
}

// Says which elements hang where, and which are deleted, once a run has been recorded.
internal proof fn History.run_takes_effect(self, was: History<T>, run: Run, values: [T]) {
  require was.is_valid() and @has_recorded(was, run, values) and @is_valid()

  spec first = id_of(run.replica, was.inserted(run.replica).size)
  claim every id: ElementId {
    @deletes(id) == (was.deletes(id) or run.actions().has(:delete_forward(id)))
  }

  claim every id: ElementId {
    @anchor(id)
      == if is_among(id, first, run.inserted_count()) {
        anchor_of(if id == first { run.action } else { :append }, id)
      } else {
        was.anchor(id)
      }
  }

  run.counts_its_insertions()
  prove insertions(@actions(run.replica))
    == insertions(was.actions(run.replica)) + insertions(run.actions())
}

// Whether a history has a run's edits, given the values from its first element on.
proof fn History.run_is_held(self, run: Run, values: [T]) {
  spec all = @actions(run.replica)
  spec before = inserted_by(all, run.first)

  require run.end() <= all.size and all[run.first..run.end()] == run.actions()
  require before + values.size <= @inserted(run.replica).size
    and values.size == run.inserted_count()
  require identical(values, @inserted(run.replica)[before..before + values.size])

  claim every number in run.first..run.end() {
    identical(@edit_at(run.replica, number), run.edit_at(values, run.replica, number))
  } by {
    insertions_add_up(all, run.first, number)
  }
}

// Recording a run adds its edits, and changes no others.
internal proof fn History.run_is_added(self, was: History<T>, run: Run, values: [T]) {
  require was.is_valid() and @has_recorded(was, run, values) and @is_valid()
  require values.size == run.inserted_count() and run.first == was.count_by(run.replica)
  claim @extends(was)
  claim every replica: ReplicaId {
    every number: Size {
      identical(
        @edit_at(replica, number),
        if run.covers(replica, number) {
          run.edit_at(values, replica, number)
        } else {
          was.edit_at(replica, number)
        },
      )
    }
  } by {
    was.counts_agree()
    later_edits_are_ignored(was.actions(replica), @actions(replica))
  }
}

internal proof fn History.values_are_found(self, ids: [ElementId]) {
  require every id in ids { @has(id) }
  decreases ids.size
  claim @values_of(ids).size == ids.size
  claim every at, id in ids { identical(some(@values_of(ids)[at]), @value(id)) }

  if ids.size > 0 { @values_are_found(ids[..ids.size - 1]) }
}

proof fn earlier_log_is_prefix(log: [Entry], at: Int, replica: ReplicaId) {
  require 0 <= at <= log.size
  claim actions_in(log[..at], replica).is_prefix_of(actions_in(log, replica))
}

// Says which of its replica's edits an entry has.
proof fn entry_is_placed(log: [Entry], at: Int) {
  require is_counted(log) and 0 <= at < log.size

  spec run = log[at].run
  spec all = actions_in(log, run.replica)
  claim run.first == actions_in(log[..at], run.replica).size
  claim run.end() <= all.size and all[run.first..run.end()] == run.actions()
  claim log[at].elements_before == inserted_by(all, run.first)

  earlier_log_is_prefix(log, at + 1, run.replica)
}

// Having the same edits, one by one, is having the same actions and the same values.
internal proof fn History.edits_decide(self, other: History<T>) {
  require @is_valid() and other.is_valid()
  require @has_edits_of(other)

  claim @extends(other)

  prove every replica: ReplicaId { @extends_for(other, replica) } by {
    @author_is_decided(other, replica)
  }
}

proof fn History.author_is_decided(self, other: History<T>, replica: ReplicaId) {
  spec actions = other.actions(replica)

  require @has_author_right(replica) and other.has_author_right(replica)
  require @has_edits_of(other)

  claim @extends_for(other, replica)

  prove every number in 0..actions.size { @actions(replica).get(number) == actions[number] } by {
    prove identical(@edit_at(replica, number), other.edit_at(replica, number))
  }

  later_edits_are_ignored(actions, @actions(replica))
  prove every element in 0..other.inserted(replica).size {
    identical(@inserted(replica)[element], other.inserted(replica)[element])
  } by {
    spec number = edit_of(actions, element)
    prove identical(@edit_at(replica, number), other.edit_at(replica, number))
  }
}

// Why the log stands for one list of everyone's edits, whose front parts are its past versions.

part of history

spec fn deeds_in(log: [Entry]) -> List<Deed> {
  opaque
  log.flat_map(entry => deeds_of(entry.run))
}

spec fn is_counted(log: [Entry], edit_count: Int) -> Bool {
  opaque
  edit_count == deeds_in(log).size
    and every at, entry in log { entry.edits_before == deeds_in(log[..at]).size }
}

proof fn deeds_step(log: [Entry], at: Int) {
  require 0 <= at < log.size
  claim deeds_in(log[..at + 1]) == deeds_in(log[..at]) + deeds_of(log[at].run)
  claim deeds_in(log[..at + 1]).is_prefix_of(deeds_in(log))
}

proof fn run_is_counted(
  now: [Entry],
  was: [Entry],
  run: Run,
  elements_before: Int,
  edit_count: Int,
) {
  require is_counted(was, edit_count) and is_logged(now, was, run, elements_before)
  require now[now.size - 1].edits_before
    == if now.size > was.size { edit_count } else { was[was.size - 1].edits_before }
  claim is_counted(now, edit_count + run.size) and deeds_in(now) == deeds_in(was) + deeds_of(run)

  spec last = now.size - 1
  deeds_step(now, last)
  if now.size == was.size { deeds_step(was, last) }
}

proof fn deeds_have_actions(log: [Entry], end: Int) {
  require 0 <= end <= log.size
  decreases end
  claim every replica: ReplicaId {
    actions_by(deeds_in(log[..end]), replica) == actions_in(log[..end], replica)
  }

  if end > 0 {
    spec run = log[end - 1].run
    deeds_have_actions(log, end - 1)
    run_has_actions(run, run.size)
  }
}

// Says what has taken effect, up to an offset in an entry.
proof fn deed_is_placed(log: [Entry], at: Int, offset: Int) {
  require 0 <= at < log.size and 0 <= offset <= log[at].run.size

  spec run = log[at].run
  spec start = deeds_in(log[..at]).size
  claim start + run.size == deeds_in(log[..at + 1]).size <= deeds_in(log).size
  claim offset == run.size or deeds_in(log)[start + offset] == deeds_of(run)[offset]
  claim every replica: ReplicaId {
    actions_by(deeds_in(log)[..start + offset], replica)
      == actions_in(log[..at], replica)
        + if replica == run.replica { run.actions()[..offset] } else { [] }
  }

  deeds_step(log, at)
  prove deeds_in(log)[..start + offset] == deeds_in(log[..at]) + deeds_of(run)[..offset]
  deeds_have_actions(log, at)
}

proof fn deeds_are_in_order(log: [Entry], end: Int) {
  spec deeds = deeds_in(log)

  require is_in_order(log) and 0 <= end <= log.size
  decreases end

  claim every at in 0..min(deeds_in(log[..end]).size, deeds.size) {
    if need_of(deeds[at].action) is some(id) { is_inserted_in(deeds[..at], id) }
  } by {
    if end > 0 {
      deeds_are_in_order(log, end - 1)
      deeds_step(log, end - 1)
      spec offset = at - deeds_in(log[..end - 1]).size
      if offset >= 0 {
        deed_is_placed(log, end - 1, offset)
        prove follows(log[end - 1], log[..end - 1])
      }
    }
  }
}

internal proof fn History.deeds_agree(self) {
  require @is_valid()
  claim @deeds().size == @edit_count and are_in_order(@deeds())
  claim every replica: ReplicaId { actions_by(@deeds(), replica) == @actions(replica) }
  claim every id: ElementId { is_deleted_in(@deeds(), id) == @deletes(id) }

  deeds_have_actions(@log, @log.size)
  deeds_are_in_order(@log, @log.size)
  actions_are_listed(@deeds())
}

// A replica has no more of the first `count` edits than it had before an entry, if none of its runs
// begins in between.
proof fn count_stays(log: [Entry], at: Int, replica: ReplicaId, count: Int) {
  require 0 <= at <= log.size and deeds_in(log[..at]).size <= count <= deeds_in(log).size
  require every later in at..log.size {
    log[later].run.replica != replica or deeds_in(log[..later]).size >= count
  }

  decreases log.size - at
  claim actions_by(deeds_in(log)[..count], replica).size == actions_in(log[..at], replica).size

  if at == log.size {
    prove log[..at] == log and deeds_in(log)[..count] == deeds_in(log)
    deeds_have_actions(log, at)
    return
  }

  spec offset = count - deeds_in(log[..at]).size
  if offset <= log[at].run.size {
    deed_is_placed(log, at, offset)
  } else {
    count_stays(log, at + 1, replica, count)
  }
}

// Counts a replica's share of the first `count` edits, given how many of its runs begin in those.
proof fn History.share_is_found(self, replica: ReplicaId, count: Int, begun: Int) {
  spec entries = @entries_of(replica)

  require @is_valid() and 0 <= count <= @edit_count == @deeds().size and 0 <= begun <= entries.size
  require is_index_of(entries, @log, replica) and every at in entries { at < @log.size }
  require begun == 0 or @log[entries[begun - 1]].edits_before < count
  require begun == entries.size or @log[entries[begun]].edits_before >= count

  claim actions_by(@deeds()[..count], replica).size
    == if begun == 0 {
      0
    } else {
      last = @log[entries[begun - 1]]
      last.run.first + min(last.run.size, count - last.edits_before)
    }

  spec next = if begun == 0 { 0 } else { entries[begun - 1] + 1 }
  prove is_counted(@log, @edit_count)
  prove every later in next..@log.size {
    if @log[later].run.replica == replica { deeds_in(@log[..later]).size >= count }
  }

  if begun == 0 {
    count_stays(@log, 0, replica, count)
    return
  }

  spec last = @log[next - 1]
  entry_is_placed(@log, next - 1)
  if count - last.edits_before <= last.run.size {
    deed_is_placed(@log, next - 1, count - last.edits_before)
  } else {
    deeds_step(@log, next - 1)
    count_stays(@log, next, replica, count)
  }
}

// A version that a history was at is possible, and shows what the edits up to then did.
internal proof fn History.front_is_shown(self, version: Version, count: Int) {
  require @is_valid() and @was_at(version, count)

  spec front = @deeds()[..count]
  claim @is_possible(version)
  claim @has_version(version)
  claim every id: ElementId { @shows_at(version, id) == is_shown_in(front, id) }
  claim every id: ElementId { is_lowest_in(@deleter_at(version, id), front, id) }

  @deeds_agree()
  front_is_closed(@deeds(), count)
  prove every replica: ReplicaId {
    actions_within(@log, version, replica) == actions_by(front, replica)
  }

  actions_are_listed(front)
  prove every id: ElementId {
    is_deleted_within(@log, version, id) == is_deleted_in(front, id)
  }
}

spec fn History.are_events_from(self, start: Int, events: [Event]) -> Bool {
  every offset, event in events { event.stands_for(@deeds(), start + offset) }
}

spec fn Entry.has_event(self, offset: Int, event: Event) -> Bool {
  event.author == @run.replica
    and event.is_insertion == is_insertion(@run.action)
    and if event.is_insertion {
      event.id.replica == event.author and event.id.number == @elements_before + offset
    } else {
      @run.action_at(offset) == :delete_forward(event.id)
    }
}

proof fn event_is_placed(log: [Entry], at: Int, offset: Int, event: Event) {
  require is_in_order(log) and 0 <= at < log.size and 0 <= offset < log[at].run.size
  require log[at].has_event(offset, event)
  claim event.stands_for(deeds_in(log), deeds_in(log[..at]).size + offset)

  deed_is_placed(log, at, offset)
}

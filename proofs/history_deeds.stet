// Where each deed is in the log, and why the first so many are a version that the history was at.

part of history

// Says what has taken effect, up to an offset in an entry.
proof fn deed_is_placed(log: [Entry], at: Int, offset: Int) {
  require 0 <= at < log.size and 0 <= offset <= log[at].run.size

  spec run = log[at].run
  spec start = deeds_in(log[..at]).size
  claim start + run.size == deeds_in(log[..at + 1]).size <= deeds_in(log).size
  claim offset == run.size or deeds_in(log)[start + offset] == deeds_of(run)[offset]
  claim every replica: ReplicaId {
    actions_by(deeds_in(log)[..start + offset], replica)
      == actions_in(log[..at], replica)
        + if replica == run.replica { run.actions()[..offset] } else { [] }
  }

  log_steps(log, at)
  actions_add_up(deeds_in(log[..at]), deeds_of(run)[..offset])
}

// A replica has no more of the first `count` edits than it had before an entry, if none of its runs
// begins in between.
proof fn count_stays(log: [Entry], at: Int, replica: ReplicaId, count: Int) {
  require 0 <= at <= log.size and deeds_in(log[..at]).size <= count <= deeds_in(log).size
  require every later in at..log.size {
    log[later].run.replica != replica or deeds_in(log[..later]).size >= count
  }

  decreases log.size - at
  claim actions_by(deeds_in(log)[..count], replica).size == actions_in(log[..at], replica).size

  if at == log.size {
    prove log[..at] == log and deeds_in(log)[..count] == deeds_in(log)
    return
  }

  spec offset = count - deeds_in(log[..at]).size
  if offset <= log[at].run.size {
    deed_is_placed(log, at, offset)
  } else {
    count_stays(log, at + 1, replica, count)
  }
}

// Counts a replica's share of the first `count` edits, given how many of its runs begin in those.
proof fn History.share_is_found(self, replica: ReplicaId, count: Int, begun: Int) {
  spec entries = @entries_of(replica)

  require @is_valid() and 0 <= count <= @edit_count == @deeds().size and 0 <= begun <= entries.size
  require is_index_of(entries, @log, replica) and every at in entries { at < @log.size }
  require begun == 0 or @log[entries[begun - 1]].edits_before < count
  require begun == entries.size or @log[entries[begun]].edits_before >= count

  claim actions_by(@deeds()[..count], replica).size
    == if begun == 0 {
      0
    } else {
      last = @log[entries[begun - 1]]
      last.run.first + min(last.run.size, count - last.edits_before)
    }

  spec next = if begun == 0 { 0 } else { entries[begun - 1] + 1 }
  prove every at, entry in @log { entry.edits_before == deeds_in(@log[..at]).size }

  if begun == 0 {
    count_stays(@log, 0, replica, count)
    return
  }

  spec last = @log[next - 1]
  if count - last.edits_before <= last.run.size {
    deed_is_placed(@log, next - 1, count - last.edits_before)
  } else {
    log_steps(@log, next - 1)
    count_stays(@log, next, replica, count)
  }
}

// A version that a history was at is possible, and shows what the edits up to then did.
internal proof fn History.front_is_shown(self, version: Version, count: Int) {
  require @is_valid() and @was_at(version, count)

  spec front = @deeds()[..count]
  claim @is_possible(version)
  claim @has_version(version)
  claim every id: ElementId { @shows_at(version, id) == is_shown_in(front, id) }
  claim every id: ElementId { is_lowest_in(@deleter_at(version, id), front, id) }

  front_is_closed(@deeds(), count)
  version_has_actions(@deeds(), version)
  turns_are_ignored(@deeds_at(version), front)
}

spec fn History.are_events_from(self, start: Int, events: [Event]) -> Bool {
  every offset, event in events { event.stands_for(@deeds(), start + offset) }
}

spec fn Entry.has_event(self, offset: Int, event: Event) -> Bool {
  event.author == @run.replica
    and event.is_insertion == is_insertion(@run.action)
    and if event.is_insertion {
      event.id.replica == event.author and event.id.number == @elements_before + offset
    } else {
      @run.action_at(offset) == :delete_forward(event.id)
    }
}

proof fn event_is_placed(log: [Entry], at: Int, offset: Int, event: Event) {
  require is_counted(log) and 0 <= at < log.size and 0 <= offset < log[at].run.size
  require log[at].has_event(offset, event)
  claim event.stands_for(deeds_in(log), deeds_in(log[..at]).size + offset)

  deed_is_placed(log, at, offset)
}

// The log's latest edits, one at a time, from which recent.stet finds the changes that they made.

part of history

// One edit, by the element that it inserts or deletes.
internal data Event { author: ReplicaId, is_insertion: Bool, id: ElementId }

// Whether an event stands for the edit at an index.
internal spec fn Event.stands_for(self, deeds: [Deed], at: Int) -> Bool {
  opaque
  deeds.get(at) is some(deed)
    and deed.author == @author
    and if @is_insertion {
      is_insertion(deed.action)
        and @id.replica == @author
        and @id.number == insertions(actions_by(deeds[..at], @author)).size
    } else {
      deed.action == :delete_forward(@id)
    }
}

// Lists the log's edits, apart from the first `count`.
internal fn History.events_after(self, count: Size) -> List<Event> {
  proved require @is_valid() and count <= @deeds().size
  claim count + result.size == @deeds().size and @are_events_from(count, result)

  var events = List<Event>()
  first = @log.partition_point(entry => entry.edits_before + entry.run.size <= count)
  proof if first > 0 { log_steps(@log, first - 1) }
  for at in first..@log.size {
    invariant if at == first {
      events.size == 0
    } else {
      count + events.size == deeds_in(@log[..at]).size
    }

    entry = @log[at]
    for offset in max(0, count - entry.edits_before)..entry.run.size {
      invariant count + events.size == entry.edits_before + offset
        and @are_events_from(count, events)

      event = entry.event(offset)
      proof event_is_placed(@log, at, offset, event)
      events.push(event)
    }
  }

  events
}

fn Entry.event(self, offset: Size) -> Event {
  claim offset >= @run.size or @has_event(offset, result)

  author = @run.replica
  id = match @run.action {
    :insert(_) | :append => ElementId { replica: author, number: @elements_before + offset }
    :delete_forward(target) => target.plus(offset)
    :delete_backward(target) => target.plus(-offset)
  }

  Event { author, is_insertion: @run.inserted_count() > 0, id }
}

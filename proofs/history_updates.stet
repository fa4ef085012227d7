// Why an update has just the edits that a version lacks.

part of history

// A replica's later runs have its later edits.
proof fn runs_ascend(log: [Entry], at: Int, later: Int) {
  require is_counted(log)
    and 0 <= at < later < log.size
    and log[at].run.replica == log[later].run.replica
  claim log[at].run.end() <= log[later].run.first

  entry_is_placed(log, later)
  log_steps(log, at)
}

// Every edit is in some run.
proof fn edit_is_logged(log: [Entry], end: Int, replica: ReplicaId, number: Int) {
  require is_counted(log)
    and 0 <= end <= log.size
    and 0 <= number < actions_in(log[..end], replica).size
  decreases end
  claim any at in 0..end { log[at].run.covers(replica, number) }

  if number < actions_in(log[..end - 1], replica).size {
    edit_is_logged(log, end - 1, replica, number)
  }
}

// A replica's first run that ends after an edit has that edit.
proof fn run_is_found(log: [Entry], entries: [Size], replica: ReplicaId, number: Int, at: Int) {
  require is_counted(log) and is_index_of(entries, log, replica)
  require 0 <= number < actions_in(log, replica).size and 0 <= at <= entries.size
  require at == 0 or log[entries[at - 1]].run.end() <= number
  require at == entries.size or log[entries[at]].run.end() > number
  claim at < entries.size and log[entries[at]].run.covers(replica, number)

  edit_is_logged(log, log.size, replica, number)

  // Some run has it, but those before this one end too soon, and those after it begin too late.
  prove every index in 0..entries.size {
    index == at or not log[entries[index]].run.covers(replica, number)
  } by {
    if index < at - 1 { runs_ascend(log, entries[index], entries[at - 1]) }
    if index > at { runs_ascend(log, entries[at], entries[index]) }
  }
}

// Whether the run at a place in the log has an edit that a version lacks.
spec fn History.is_news(self, at: Int, version: Version) -> Bool {
  0 <= at < @log.size and @log[at].run.end() > version.count_by(@log[at].run.replica)
}

// Whether a batch has just the edits that a version lacks, out of the runs at some places.
spec fn History.is_batch_of(self, batch: Batch<T>, version: Version, indexes: [Size]) -> Bool {
  opaque
  every replica: ReplicaId {
    every number: Size {
      every each: Edit<T> {
        batch.carries(replica, number, each)
          == (number >= version.count_by(replica)
            and identical(@edit_at(replica, number), some(each))
            and any at in indexes { at < @log.size and @log[at].run.covers(replica, number) })
      }
    }
  }
}

proof fn History.batch_is_whole(self, batch: Batch<T>, version: Version, indexes: [Size]) {
  require @is_valid() and @is_batch_of(batch, version, indexes)
  require every at in 0..@log.size {
    if @is_news(at, version) { indexes.has(at) }
  }

  claim @is_update(batch, version)

  prove every replica: ReplicaId {
    every number: Size {
      if number >= version.count_by(replica) and @edit_at(replica, number) is not none {
        any at in indexes { at < @log.size and @log[at].run.covers(replica, number) }
      }
    }
  } by {
    if number < @actions(replica).size { edit_is_logged(@log, @log.size, replica, number) }
  }
}

// Builds the update that has the edits which a version lacks.

part of history

// Whether a batch has just those of the edits here that aren't in a version.
internal spec fn History.is_update(self, batch: Batch<T>, version: Version) -> Bool {
  every replica: ReplicaId {
    every number: Size {
      every each: Edit<T> {
        batch.carries(replica, number, each)
          == (number >= version.count_by(replica)
            and identical(@edit_at(replica, number), some(each)))
      }
    }
  }
}

// Returns the edits that aren't in a version. They're in the log's order, so none of them has to
// wait at a replica that has the version.
internal fn History.since(self, version: Version) -> Batch<T> {
  proved require @is_valid()
  claim @is_update(result, version)

  indexes = @runs_since(version)
  var batch = Batch<T>.new()
  for done, index in indexes {
    invariant @is_batch_of(batch, version, indexes[..done])

    Entry { run, elements_before, .. } = @log[index]
    values =
      @values(ElementId { replica: run.replica, number: elements_before }, run.inserted_count())
    proof entry_is_placed(@log, index)
    proof @run_is_held(run, values)
    (unknown, unknown_values) =
      run.portion(values, max(run.first, version.count_by(run.replica)), run.end())
    batch.push(unknown, unknown_values)
  }

  proof @batch_is_whole(batch, version, indexes)
  batch
}

// Finds the runs in the log that have edits that aren't in a version.
fn History.runs_since(self, version: Version) -> List<Size> {
  proved require @is_valid()
  claim every at in 0..@log.size {
    if @is_news(at, version) { result.has(at) }
  }

  prove every at in 0..@log.size { @log[at].run.end() <= @count_by(@log[at].run.replica) } by {
    entry_is_placed(@log, at)
    prove @has_author_right(@log[at].run.replica)
  }

  var indexes = List<Size>()
  for replica, author in @authors {
    invariant every at in 0..@log.size {
      if @is_news(at, version) and not _rest.has(@log[at].run.replica) { indexes.has(at) }
    }

    known = version.count_by(replica)
    prove @has_author_right(replica)
    if known < author.edit_count {
      indexes.extend(@runs_after(author.entries, proof_only(replica), known))
    }
  }

  indexes.sort_by_int(index => index)
  indexes
}

// Skips those of a replica's runs that have only its first `known` edits.
fn History.runs_after(self, entries: [Size], replica: ProofOnly<ReplicaId>, known: Size) -> [Size] {
  from entries
  proved require is_counted(@log) and is_index_of(entries, @log, replica)
  claim every at, entry in @log {
    if entry.run.replica == replica and entry.run.end() > known { result.has(at) }
  }

  first = entries.partition_point(index => @log[index].run.end() <= known)
  prove every index in 0..first { @log[entries[index]].run.end() <= known } by {
    if index < first - 1 { runs_ascend(@log, entries[index], entries[first - 1]) }
  }

  entries[first..]
}

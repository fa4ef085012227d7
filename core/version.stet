// Versions name sets of edits.

import ./ids { ReplicaId }

// A replica with no edits is left out of a version, so that equal sets of edits compare equal.
pub type EditCount = Size where it >= 1

// A set of edits: for each replica, this many of its first ones. `Version {}` has none.
pub data Version { counts: Map<ReplicaId, EditCount> = Map() }

// Counts the edits in this version that one replica made.
pub fn Version.count_by(self, replica: ReplicaId) -> Size { @counts.get(replica) else 0 }

// Whether this version has every edit that the other has.
pub fn Version.includes(self, other: Version) -> Bool {
  claim result == every replica: ReplicaId { @count_by(replica) >= other.count_by(replica) }

  other.counts.all((replica, count) => @count_by(replica) >= count)
}

// Two replicas that lack nothing of each other's report the same version.
pub proof fn mutual_inclusion_is_equality(a: Version, b: Version) {
  claim (a.includes(b) and b.includes(a)) == (a == b)
}

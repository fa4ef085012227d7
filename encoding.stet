// Updates, versions and cursors as bytes, for sending and saving. core/envelope.stet describes
// what's around each body. Every number in a body is an unsigned LEB128 varint.
//
//     update  = runs (core/run_format.stet), and then the inserted values, to the end
//     version = (replica id, count of edits)..., to the end, with the ids ascending
//     cursor  = 0 for the start, 1 for the end, or else 2 (before) or 3 (after), replica id, number

part of fugue

pub type DecodeError = envelope.DecodeError

// Writes an update whose elements have Stet's binary format.
pub fn encode_update<T: Owned + Copy + Bytes<Anywhere>>(update: Update<T>) -> List<u8> {
  encode_update_with(update, values => bytes.encode(copy values))
}

pub fn decode_update<T: Owned + Copy + Bytes<Anywhere>>(sealed: [u8]) -> Update<T>
    fails DecodeError {
  decode_update_with(sealed, values => bytes.try_decode<List<T>>(values))
}

// Writes an update with a format of your own for the elements. `write` is given them all at once.
pub fn encode_update_with<T: Owned + Copy>(
  update: Update<T>,
  write: fn([T]) -> List<u8>,
) -> List<u8> {
  var body = List<u8>()
  write_runs(update.batch.runs, edit body)
  body.extend(write(update.batch.values))
  envelope.seal(:update, body)
}

// Undoes `encode_update_with`. `read` is given what `write` returned, and returns none to refuse
// it.
pub fn decode_update_with<T: Owned + Copy>(sealed: [u8], read: fn([u8]) -> List<T>?) -> Update<T>
    fails DecodeError {
  var input = cursor.new(envelope.open(:update, sealed))
  runs = read_runs(edit input) catch cursor.Error(_) { fail :malformed }
  values = read(input.rest) else fail :wrong_elements
  Update { batch: Batch.of(runs, values) else fail :wrong_elements }
}

// Equal versions are written as the same bytes.
pub fn encode_version(version: Version) -> List<u8> {
  var body = List<u8>()
  for replica in version.counts.keys().sorted() {
    leb128.put(edit body, replica)
    leb128.put(edit body, u64(version.count_by(replica)))
  }

  envelope.seal(:version, body)
}

pub fn decode_version(sealed: [u8]) -> Version fails DecodeError {
  claim never panics

  var input = cursor.new(envelope.open(:version, sealed)), version = Version {}
  while not input.is_at_end() {
    (replica, count) = (input.varint(), input.varint_size()) catch _ { fail :malformed }
    if count == 0 or version.counts.has(replica) { fail :malformed }
    version.counts[replica] = count
  }

  version
}

pub fn encode_cursor(mark: Cursor) -> List<u8> {
  numbers: List<u64> = match mark.place {
    :start => [0]
    :end => [1]
    :before(id) => [2, id.replica, u64(id.number)]
    :after(id) => [3, id.replica, u64(id.number)]
  }

  var body = List<u8>()
  for number in numbers { leb128.put(edit body, number) }
  envelope.seal(:cursor, body)
}

pub fn decode_cursor(sealed: [u8]) -> Cursor fails DecodeError {
  claim never panics

  var input = cursor.new(envelope.open(:cursor, sealed))
  place = read_place(edit input) catch _ { fail :malformed }
  if not input.is_at_end() { fail :malformed }
  Cursor { place }
}

fn read_place(edit input: cursor.Cursor) -> Place {
  match input.varint() {
    0 => :start
    1 => :end
    2 => :before(ElementId { replica: input.varint(), number: input.varint_size() })
    3 => :after(ElementId { replica: input.varint(), number: input.varint_size() })
    else => fail DecodeError.malformed
  }
}

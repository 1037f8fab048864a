// Sets aside a title that was read while its worker was wiping or rewriting it.

// Returns a running worker's title, given the one from its last sample and this sample's readings.
pub fn title_to_believe(
  last_title: [u8]?,
  first_reading: [u8],
  take final_reading: List<u8>,
) -> List<u8> {
  whole = likeliest_whole(last_title else [], first_reading)
  if is_piece(final_reading, whole) { copy whole } else { final_reading }
}

// A worker may have no last title, or just a piece from its first sample. Being read slows its
// writes, so the first reading is the likeliest to put that right.
fn likeliest_whole(last_title: [u8], first_reading: [u8]) -> [u8] {
  if is_piece(last_title, first_reading) { first_reading } else { last_title }
}

// Whether this could be what's left of the title while a running worker wipes or rewrites it.
fn is_piece(reading: [u8], title: [u8]) -> Bool {
  if reading == title { return false }  // Most are, and this spares them the copies.

  (piece, whole) = (with_numbers_alike(reading.trim()), with_numbers_alike(title.trim()))
  piece.size < whole.size and whole.contains(piece)
}

// Writes each run of digits as one 0.
fn with_numbers_alike(title: [u8]) -> List<u8> {
  var alike = List<u8>()
  for byte in title {
    if not byte.is_digit() { alike.push(byte) } else if alike.last() != '0' { alike.push('0') }
  }

  alike
}

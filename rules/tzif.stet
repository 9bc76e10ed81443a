// Finds the TZ string that closes a zone's file, which Stet's zone library reads but doesn't show.
// RFC 8536 gives the layout, in section 3.

must only panic explicitly

// Where each field of a header begins. The counts are of what's in the block that follows it.
const version_at = 4
const ut_flag_count_at = 20
const standard_flag_count_at = 24
const leap_second_count_at = 28
const change_count_at = 32
const offset_count_at = 36
const name_byte_count_at = 40
const header_size = 44

const version_1: u8 = 0

// The sizes of the things in a block, in bytes. Each flag takes one.
const short_time_size = 4
const long_time_size = 8
const correction_size = 4    // This follows the time of a leap second.
const offset_index_size = 1  // Each change has one of these, as well as a time.
const offset_size = 6

// Whether it has a TZ string for the time after its listed changes.
pub fn has_closing_string(file: [u8]) -> Bool {
  closing_string(file) is some(string) and not string.is_empty()
}

// A file of version 1 has one block of changes, and no string. Later ones have two, and then the
// string between newlines. It needn't be the last line, since readers ignore whatever follows it.
fn closing_string(file: [u8]) -> [u8]? {
  if file.get(version_at) == version_1 { return none }
  footer = try after_block(try after_block(file, short_time_size), long_time_size)
  (try footer.strip_prefix("\n")).cut('\n').0
}

// Returns what follows a header and its block, whose times have `time_size` bytes.
fn after_block(bytes: [u8], time_size: u8) -> [u8]? {
  changes = Int(try bytes.be32(change_count_at)) * (Int(time_size) + offset_index_size)
  offsets = Int(try bytes.be32(offset_count_at)) * offset_size
  names = Int(try bytes.be32(name_byte_count_at))
  leap_seconds = Int(try bytes.be32(leap_second_count_at)) * (Int(time_size) + correction_size)
  flags = Int(try bytes.be32(standard_flag_count_at)) + Int(try bytes.be32(ut_flag_count_at))
  bytes.slice(header_size + changes + offsets + names + leap_seconds + flags, bytes.size)
}

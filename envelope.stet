// Wraps a save's contents, so that damage and other versions are noticed before anything is read.
//
// | Bytes | What they hold, with the lowest byte first    |
// | 8     | "RAINSAVE"                                    |
// | 4     | The format's version                          |
// | 8     | The size of the contents                      |
// |       | The contents                                  |
// | 4     | The CRC-32 of all that comes before it        |
//
// Every version has to begin with the first two, and may change the rest.

import crc { crc32, crc32_of, crc32_shows_change }

const magic: [u8] = "RAINSAVE"

// Raise this whenever a saved type changes, so that an older build doesn't call the save damaged,
// and go on reading the earlier versions, which earlier_saves.stet lists.
const version: u32 = 2

const header_size = 20
const checksum_size = 4

// Why a save wasn't restored. A refusal changes nothing.
pub type BadSave =
  // The bytes have been cut short, added to or changed, or they never were a save.
  | damaged
  // The version that the save gives, which this build can't read.
  | unknown_version(u32)
  // The save is sound, but the network has some of its stations. This is the lowest of them.
  | already_added(u64)

pub fn wrap(contents: [u8]) -> List<u8> {
  claim is_intact(result) and contents_of(result) == contents and not is_version_1(result)

  var save = copy magic
  save.put_le32(version)
  save.put_le64(u64(contents.size))
  save.extend(contents)
  save.put_le32(crc32(0, save))
  save
}

// Returns the contents that were wrapped.
pub fn unwrap(save: [u8]) -> [u8] fails BadSave {
  claim succeeds == is_intact(save)
  claim if succeeds { result == contents_of(save) }
  claim (fails BadSave.unknown_version(_)) == is_other_version(save)
  claim never (fails BadSave.already_added(_))

  if not save.starts_with(magic) { fail :damaged }
  given = save.le32(8) else fail :damaged
  if not 1 <= given <= version { fail :unknown_version(given) }

  end = save.size - checksum_size
  if end < header_size or save.le64(12) != u64(end - header_size) { fail :damaged }
  if save.le32(end) != crc32(0, save[..end]) { fail :damaged }
  save[header_size..end]
}

pub fn is_version_1(save: [u8]) -> Bool { save.le32(8) == 1 }

pub spec fn is_intact(save: [u8]) -> Bool {
  spec end = save.size - 4

  end >= 20
    and save[..8] == magic
    and 1 <= number_at(save, 8) <= version
    and number_at(save, 12) + (number_at(save, 16) << 32) == end - 20
    and number_at(save, end) == crc32_of(0, save[..end])
}

pub spec fn is_other_version(save: [u8]) -> Bool {
  save.size >= 12 and save[..8] == magic and not 1 <= number_at(save, 8) <= version
}

pub spec fn contents_of(save: [u8]) -> [u8] {
  if save.size >= 24 { save[20..save.size - 4] } else { [] }
}

// The number in four bytes.
spec fn number_at(save: [u8], at: Int) -> Int {
  require 0 <= at <= save.size - 4

  save[at] + 256 * (save[at + 1] + 256 * (save[at + 2] + 256 * save[at + 3]))
}

// A save that's cut short or added to is damaged, and never passes for another version.
pub proof fn notices_any_other_size(save: [u8], other: [u8]) {
  spec shared = min(save.size, other.size)

  require is_intact(save), other.size != save.size, other[..shared] == save[..shared]

  claim not is_intact(other) and not is_other_version(other)
}

// So is one with any byte changed, unless that makes its version one that this build can't read.
pub proof fn notices_any_changed_byte(save: [u8], at: Int, byte: u8) {
  require is_intact(save), 0 <= at < save.size, byte != save[at]
  claim not is_intact(save.with_item_at(at, byte))
  claim is_other_version(save.with_item_at(at, byte))
    == (8 < at < 12 or (at == 8 and not 1 <= byte <= version))

  spec end = save.size - 4
  if at < end { crc32_shows_change(0, save[..end], at, byte) }
}

// Frames what one save returns, so that a reader can tell a complete part from one that's cut
// short, damaged or out of place. A part is a header, then downloaded bytes, then records.
//
//     0   "lessons1"
//     8   the seal of the part before it, or 0
//     16  the size of the downloaded bytes
//     24  the size of the records
//     32  the CRC-64 of the records
//     40  1 for a whole save, and 0 for changes
//     41  its seal, which is the CRC-64 of the header so far
//
// Each number has 8 bytes, lowest first. The header has a checksum of its own, or a damaged size
// could pass for a part that's cut short. The downloaded bytes aren't checked here, since damage to
// them mustn't cost the part. Their checksums are in the records, so a seal depends on all that has
// been saved. The records come last, so that a part with bytes missing or added fails its checksum.

import crc

const magic = "lessons1"
const seal_at = 41
const header_size = 49

pub data Part { is_whole: Bool, downloads: [u8], records: [u8], seal: u64, size: Size }

pub type Reading = complete(Part) | cut_short | bad

// The downloaded bytes may take gigabytes, so they go straight to their place in the part.
pub type Writer { start: List<u8>, pub records: List<u8> = [] }
  claim @start.size >= header_size

pub fn Writer.new() -> Writer { Writer { start: List.filled(header_size, u8(0)) } }

pub fn Writer.add_download(edit self, bytes: [u8]) { @start.extend(bytes) }

// Returns the part, and its seal.
pub fn Writer.finish(take self, is_whole: Bool, previous: u64?) -> (List<u8>, u64) {
  var header = opening(previous else 0)
  header.put_le64(u64(@start.size - header_size))
  header.put_le64(u64(@records.size))
  header.put_le64(crc.crc64(0, @records))
  header.push(if is_whole { 1 } else { 0 })
  seal = crc.crc64(0, header)
  header.put_le64(seal)

  var bytes = take @start
  bytes[..header_size].copy_from(header)
  bytes.extend(@records)
  (bytes, seal)
}

// Reads the part that these bytes begin with. It has to follow the part that has the previous seal,
// or if there's none, to be a whole save.
pub fn read(bytes: [u8], previous: u64?) -> Reading {
  claim if result is :complete(part) { header_size <= part.size <= bytes.size }

  // A part that's out of place may mean that one is missing, even if it's also cut short.
  expected = if previous is some(seal) { opening(seal) } else { copy magic.bytes }
  if not expected.starts_with(bytes.first_items(expected.size)) { return :bad }
  if bytes.size < header_size { return :cut_short }

  seal = bytes.load_le64(seal_at)
  is_whole = bytes[40] == 1
  if crc.crc64(0, bytes[..seal_at]) != seal or (previous is none and not is_whole) { return :bad }

  downloads_size = Size.of(bytes.load_le64(16)) else return :bad
  records_size = Size.of(bytes.load_le64(24)) else return :bad
  records_at = header_size + downloads_size
  size = records_at + records_size
  if size > bytes.size { return :cut_short }

  records = bytes[records_at..size]
  if crc.crc64(0, records) != bytes.load_le64(32) { return :bad }
  :complete(Part { is_whole, downloads: bytes[header_size..records_at], records, seal, size })
}

fn opening(previous: u64) -> List<u8> {
  var bytes = copy magic.bytes
  bytes.put_le64(previous)
  bytes
}

// One changed byte makes a part bad, unless it's a downloaded one. So it neither passes for good
// nor makes the part look cut short.
pub proof fn damage_shows(good: [u8], damaged: [u8], at: Size, previous: u64?) {
  require damaged.size == good.size and at < good.size and damaged[at] != good[at]
  require every other in 0..good.size { other == at or damaged[other] == good[other] }
  claim if read(good, previous) is :complete(part) and at < part.size {
    header_size <= at < header_size + part.downloads.size or read(damaged, previous) is :bad
  }

  if good.size >= header_size {
    if at < seal_at {
      crc.crc64_shows_change(0, good[..seal_at], at, damaged[at])
    } else {
      start = header_size + Int(good.load_le64(16))
      end = start + Int(good.load_le64(24))
      if start <= at < end and end <= good.size {
        crc.crc64_shows_change(0, good[start..end], at - start, damaged[at])
      }
    }
  }
}

// What a part of a save says. Each record makes one change to what the earlier ones described, and
// a whole save starts from nothing. Students keep these bytes, so old ones have to stay readable.

import bytes { Bytes }
import ../course { Edition }
import ./file { Marks }
import ./spans { Span }
import ./store { FileId }
import ./tree { FolderId, Node }

pub type Record =
  | folder(FolderId, SavedFolder)
  | place(Node, Place)
  | file(FileId, Text, Edition)  // This is a new placeholder, with its path on the server.
  | marks(FileId, Marks)
  | note(FileId, Size, List<u8>)

  // The part's next downloaded bytes go in these spans of one block, and have this CRC-64.
  | downloads(FileId, List<Span>, u64)
  | dropped(FileId, Span)  // The downloaded bytes here are gone.
  | removed(Node)
  | erased(FileId, Span)  // The notes here are gone, and so is what they were written over.

Record is Bytes

pub data SavedFolder { path: Text, is_visited: Bool, is_half_lost: Bool, first: Node? }

// A field's name is part of the format, and this is the one that saves have always had.
SavedFolder is Bytes { is_half_lost as "is_remnant" }

// Where a node is in its folder. A listing is saved as a chain, so that adding, moving or removing
// an entry only changes its neighbors' records, however many others there are.
pub data Place { name: Text, is_leftover: Bool, next: Node? }

pub fn Record.add_to(self, edit records: List<u8>) { bytes.encode_to(self, edit records) }

// Reads the record that starts at an offset, and moves past it.
pub fn Record.read(records: [u8], edit at: Int) -> Record? {
  bytes.try_decode_at<Record>(records, edit at)
}

// All of a volume's files, and the space that they share.

import ../course { Edition }
import ./file { File }

// An id is never used for a second file.
pub type FileId = distinct Int

pub type Store { pub readonly files: Map<FileId, File>, next_id: Int }
  claim every id, _ in @files { Int(id) < @next_id }

pub fn Store.new() -> Store { Store { files: Map(), next_id: 0 } }

pub fn Store.add(edit self, take path: Text, take edition: Edition) -> FileId {
  id = FileId(@next_id)
  @next_id += 1
  @files[id] = File.new(path, edition)
  id
}

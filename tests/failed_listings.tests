// A pin or a refresh only passes over the server's own "gone". Otherwise a student whose line drops
// would be told that the tutor had removed a unit.

import course { Course }
import lessons { Problem, Volume }
import ./sample { book_course, names_in, one_mib }

with Course = book_course()

table Fault    | problem: Problem {
  unreachable  | :unreachable
  timed_out    | :interrupted
  canceled     | :interrupted
  malformed    | :bad_reply
  invalid_name | :bad_reply
}

// Fails to list one folder, and passes all else on.
type FaultyLine { folder: Text, fault: Fault }

FaultyLine is Course {
  forward fetch

  fn list(self, path: Str) -> Course.list {
    if path == @folder {
      Course.list.answer_next(match @fault {
        :unreachable => :unreachable
        :timed_out => :timed_out
        :canceled => :canceled
        :malformed => :malformed
        :invalid_name => :listed([:folder("..")])
      })
    }

    Course.list(path)
  }
}

test "a pin stops at a listing that fails, and pins and fetches nothing" {
  (folder, fault) = (each("v", "u"), each(Fault.all))
  var volume = Volume.new(one_mib)
  top = volume.open("")
  _ = volume.list(top)
  with Course = FaultyLine { folder, fault } {
    expect volume.pin(top) fails problem and problem == fault.problem
  }

  expect Course.list.calls.last()?.args.path == folder and Course.fetch never called
  for path in ["u/book", "u/audio", "v/audio"] {
    expect not volume.status(volume.open(path)).is_pinned
  }
}

test "a refresh stops at a listing that fails" {
  (folder, fault) = (each("v", "u", ""), each(Fault.all))
  var volume = Volume.new(one_mib)
  for path in ["", "u", "v"] { _ = names_in(edit volume, path) }
  with Course = FaultyLine { folder, fault } {
    expect volume.refresh(volume.open("")) fails problem and problem == fault.problem
  }

  expect Course.list.calls[3..].last()?.args.path == folder and Course.fetch never called
}

test "a folder that's gone doesn't hide a later failure" {
  fault = each(Fault.all)
  var volume = Volume.new(one_mib)
  top = volume.open("")
  is_refresh = each(false, true)
  for path in ["", "u", "v"] {
    if is_refresh or path.is_empty() { _ = names_in(edit volume, path) }
  }

  // The top still lists v, which is gone by the time that it's asked for.
  Course.withdraw("v/audio")
  if is_refresh {
    Course.list.answer_next(:listed([:folder("u"), :folder("v")]))
  }

  with Course = FaultyLine { folder: "u", fault } {
    if is_refresh {
      expect volume.refresh(top) fails problem and problem == fault.problem
    } else {
      expect volume.pin(top) fails problem and problem == fault.problem
    }
  }

  expect Course.list("v") returned :gone
}

// Students keep their saves, so these bytes have to stay readable. Add to them, but never redo
// them.

import codec
import course { Course }
import memory_course { MemoryCourse }
import ./sample { names_in, restored, text_at }

with Course = MemoryCourse.new()

// Two parts with each kind of record but :erased, which came later. The course was pinned and saved
// with a note in u/book. Then v was released, u/audio was unpinned, and a refresh found that u had
// been withdrawn.
const first_format = """
  bGVzc29uczEAAAAAAAAAABUAAAAAAAAAUAEAAAAAAACCrAomRHm6DgH9XN45S5BwTkplICBBbm5hLmJvbmpvdXJzYWx1dMKz
  bACEwJDfqza2scnBs2wBAQBAwir6wbNsAYPfMDF4XtFBdQDBs2wCwir6wbNsAoPfMDF4XtFBdgDgwrNsAYTAkN+rNraxycGp
  /QABAEF1wir6wan9AIPfMDF4XtFEYm9vawDBqf0Bwir6wan9AYPfMDF4XtFFYXVkaW8A4MKzbAKEwJDfqza2scnBqf0CAQBB
  dsIq+sGp/QKD3zAxeF7RRWF1ZGlvAODDqf0ARnUvYm9va4JkvPz6QTENwl/hAIJKK4xnAQDDp50AA0RzdWlzw4wYAKICJB/0
  YQMADQcfoFZJuVrH0mjDqf0BR3UvYXVkaW+CZLz8+kEyB8Jf4QGCSiuMZwEAw4wYAaECJB/0YQcAH0CaD8rn9xLgw6n9Akd2
  L2F1ZGlvgmS8/PpBMwXCX+ECgkorjGcBAMOMGAKhAiQf9GEFAB+dm7bXwtfKW2xlc3NvbnMx/VzeOUuQcE4AAAAAAAAAAI0A
  AAAAAAAAFcu341azLdoA44bP8fbeLobCs2wAhMCQ36s2trHJwbNsAgEAQMIq+sGzbAKD3zAxeF7RQXYAwbNsAcIq+sGzbAGD
  3zAxeF7RQXUB4MKzbAGEwJDfqza2scnBqf0AAQFBdcIq+sGp/QCD3zAxeF7RRGJvb2sA4MEswMGp/QHCX+ECgkorjGcAAMJd
  iAKCJB/0YQUAwl/hAIJKK4xnAQE=
  """

test "a save in the first format restores" {
  var volume = restored(codec.from_base64_wrapped(first_format) else panic("it's base64"))
  expect names_in(edit volume, "") == ["v", "u"] and names_in(edit volume, "u") == ["book"]
  expect text_at(edit volume, "u/book") == "Je suis Anna."

  (book, audio) = (volume.status(volume.open("u/book")), volume.status(volume.open("v/audio")))
  expect book.is_ready_offline and book.notes == 4 and book.outdated_files == 1
  expect audio.size == 5 and audio.present == 0 and not audio.is_pinned
  expect not volume.status(volume.open("u")).is_ready_offline
  expect Course.requests == 0
}

// "Je ____ Anna." was fetched, and saved with "suis" in the blank and " Et toi ?" at its end. Then
// the last two bytes of each note were erased.
const with_erasures = """
  bGVzc29uczEAAAAAAAAAAAkAAAAAAAAAagAAAAAAAAD3R+iGPZ/g0wFGEuM/HE0iWkplICBBbm5hLsKzbACEwJDfqza2scnB
  qf0AAQBAwir6wan9AIPfMDF4XtFEYm9vawDgw6n9AERib29rgmS8/PpBMQ3Dp50AA0RzdWlzw6edAA1JIEV0IHRvaSA/w4wY
  AKICJB/0YQMADQcfoFZJuVrH0mhsZXNzb25zMUYS4z8cTSJaAAAAAAAAAAAWAAAAAAAAAFnrHK3OHNw7AF+ddmTI8gEcwgxx
  AIIkH/RhBwXCDHEAgiQf9GEWFA==
  """

test "a save with erased notes restores" {
  var volume = restored(codec.from_base64_wrapped(with_erasures) else panic("it's base64"))
  book = volume.open("book")
  expect volume.read_offline(book, 0, 5) == "Je su"
  expect volume.read_offline(book, 7, 99) == " Anna. Et toi"
  expect volume.status(book).present == 18 and volume.status(book).notes == 9
}

test "an edition that a MemoryCourse once numbered gets no bytes from today's" {
  var volume = restored(codec.from_base64_wrapped(with_erasures) else panic("it's base64"))
  Course.publish("book", "Tu ____ Marc?")
  book = volume.open("book")
  expect volume.read(book, 0, 99) fails :gone("book")
  volume.refresh(volume.open(""))
  expect volume.status(book).present == 18 and volume.status(book).outdated_files == 1
}

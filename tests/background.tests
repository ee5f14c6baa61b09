import course { Course, Edition, Piece }
import lessons { Download, Handle, Link, Problem, Volume }
import sim
import tasks
import ./sample { long_audio, plenty, sample_course, welcome_edition }

with Course = sample_course()

fn piece_for(download: Download) -> Piece {
  :sent(piece) = Course.fetch(download.request) else panic("the sample course has every file")
  piece
}

test "a note that's written while a piece is on its way isn't overwritten" {
  var volume = Volume.new(plenty)
  workbook = volume.open("unit-1/workbook.txt")
  download = volume.next_download(workbook, 0, 99) else panic("nothing has been fetched")
  piece = piece_for(download)
  volume.write(workbook, 3, "suis")
  volume.deliver(download, piece)
  expect volume.read_offline(workbook, 0, 99) == "Je suis Anna."
  expect volume.next_download(workbook, 0, 99) is none
}

test "a piece that arrives after its edition was replaced is refused" {
  var volume = Volume.new(plenty)
  download = volume.next_download(volume.open("welcome.txt"), 0, 4) else panic("it's missing")
  piece = piece_for(download)
  Course.publish("welcome.txt", "Bonjour !")
  volume.refresh(volume.open(""))
  expect volume.deliver(download, piece) fails :stale_handle
  expect volume.status(volume.open("")).present == 0
}

test "a delivered piece that's empty, too long or from somewhere else is refused" {
  var volume = Volume.new(plenty)
  file = volume.open("welcome.txt")
  download = volume.next_download(file, 2, 3) else panic("it's missing")
  (start, text) = each((2, ""), (2, "enve"), (0, "Bie"), (3, "nv"))
  piece = Piece { edition: welcome_edition(), start, bytes: text.bytes }
  expect volume.deliver(download, piece) fails :bad_reply
  expect volume.present(file).is_empty()
}

test "a download from an earlier volume isn't stored in some other lesson" {
  edition = welcome_edition()
  var earlier = Volume.new(plenty), volume = Volume.new(plenty)
  download = earlier.next_download(earlier.open("welcome.txt"), 0, 9) else panic("it's missing")

  Course.list.answer_next(:listed([:file("answers.txt", edition)]))
  answers = volume.open("answers.txt")
  expect volume.deliver(download, piece_for(download)) fails :stale_handle
  expect volume.present(answers).is_empty()
}

test "a download needs space both when it starts and when it arrives" {
  var volume = Volume.new(4096)
  (welcome, words) = (volume.open("welcome.txt"), volume.open("unit-2/words.txt"))
  download = volume.next_download(welcome, 0, 4) else panic("it's missing")
  volume.write(words, 0, "a")
  expect volume.deliver(download, piece_for(download)) fails :no_space(4096)
  expect volume.next_download(welcome, 0, 4) fails :no_space(4096)
}

test "a download only needs space for its own request, and not for the whole range" {
  var volume = Volume.new(4096, Link { max_request: 4096 })
  file = volume.open("unit-1/audio.ogg")
  expect volume.next_download(file, 0, long_audio.size)?.request.end == 4096
}

test "downloads are planned by the volume's own link, even after that's changed" {
  var volume = Volume.new(plenty, Link { request_cost: 10, max_request: 500 })
  file = volume.open("unit-1/audio.ogg")
  volume.fetch(file, 100, 9)
  volume.fetch(file, 200, 10)
  expect volume.next_download(file, 0, 300)?.request.end == 200
  expect volume.next_download(file, 210, 9000)?.request.end == 710

  volume.link.request_cost = 11
  expect volume.next_download(file, 0, 300)?.request.end == 300
}

// Lets tasks share one file of a volume.
port Desk {
  next_download(at: Size) -> Download? fails Problem
  deliver(download: Download, piece: Piece) fails Problem
  write(at: Size, bytes: [u8]) fails Problem
  erase(at: Size, size: Size) -> Int fails Problem
  release() fails Problem
}

shared type SharedVolume { volume: Volume, file: Handle }

SharedVolume is Desk {
  fn next_download(self, at: Size) -> Download? { @volume.next_download(@file, at, plenty) }

  fn deliver(edit self, download: Download, piece: Piece) fails Problem {
    @volume.deliver(download, piece)
  }

  fn write(edit self, at: Size, bytes: [u8]) fails Problem { @volume.write(@file, at, bytes) }
  fn erase(edit self, at: Size, size: Size) -> Int fails Problem { @volume.erase(@file, at, size) }
  fn release(edit self) fails Problem { _ = @volume.release(@file) }
}

fn pause() { _ = tasks.sleep(Duration.from_ms(Sim.below(4))) }

fn download_from(at: Size) {
  while Desk.next_download(at) is some(download) {
    piece = piece_for(download)
    pause()
    Desk.deliver(download, piece)
  }
}

const note_offsets = [0, 4094, 9000, 9002, 19_998]

test "two downloads, a writer and a release can all overlap" {
  var volume = Volume.new(plenty, Link { max_request: 3000 }), expected = copy long_audio
  file = volume.open("unit-1/audio.ogg")
  expected.grow_by(2, 0)
  for at in note_offsets { expected[at..at + 4].copy_from("note") }

  var desk = SharedVolume { volume, file }
  with Desk = edit desk {
    simulate(only: [], () => tasks.each_index(4, role => match role {
      0 => download_from(0)
      1 => download_from(8000)
      2 => for at in note_offsets {
        pause()
        Desk.write(at, "note")
      }
      else => for _ in 0..3 {
        pause()
        Desk.release()
      }
    }))

    download_from(0)
  }

  expect desk.volume.read_offline(file, 0, plenty) == expected
  expect desk.volume.free_space() == plenty - 5 * 4096
}

test "notes that are erased while downloads are under way give way to the tutor's text" {
  var volume = Volume.new(plenty, Link { max_request: 3000 })
  file = volume.open("unit-1/audio.ogg")
  var desk = SharedVolume { volume, file }
  with Desk = edit desk {
    simulate(only: [], () => tasks.each_index(3, role => match role {
      0 => download_from(0)
      1 => download_from(8000)
      else => for at in note_offsets {
        pause()
        Desk.write(at, "note")
        pause()
        expect Desk.erase(at, 4) == 4
      }
    }))

    download_from(0)
  }

  expect desk.volume.read_offline(file, 0, plenty) == long_audio
  expect desk.volume.free_space() == plenty - 5 * 4096
}

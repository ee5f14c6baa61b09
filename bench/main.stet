// Times a volume on a large course, with a server that answers at once.

import course { Course, Edition, Entry, Piece, Request }
import lessons { Handle, Volume }
import random

const video_size = 1 << 30
const scattered = 250_000

// Has a video, and a folder of 1,000 units with 1,000 small lessons in each.
type LargeCourse {}

LargeCourse is Course {
  fn list(self, path: Str) -> Course.list {
    lesson = Edition { tag: "1", size: 100 }
    :listed(match path {
      "" => [:file("video", Edition { tag: "1", size: video_size }), :folder("units")]
      "units" => List.filled_by(1000, n => Entry.folder("unit-{n}"))
      else => List.filled_by(1000, n => Entry.file("lesson-{n}", lesson))
    })
  }

  fn fetch(self, request: Request) -> Course.fetch {
    bytes = List.filled(request.end - request.start, u8(1))
    :sent(Piece { edition: request.edition, start: request.start, bytes })
  }
}

fn time<E>(title: Str, work: fn() fails E) fails E {
  start = Clock.monotonic()
  work()
  Console.print("{title.pad_end(52)}{(Clock.monotonic() - start).ms()} ms")
}

fn read_scattered(edit volume: Volume, video: Handle) {
  var rng = random.new(1)
  for _ in 0..scattered {
    bytes = volume.read(video, rng.below(video_size - 100), 100)
    if bytes.has(0) { panic("the video has no zeros") }
  }
}

// Saves a volume, and goes on with the one that's restored.
fn time_saving(edit volume: Volume, path: Str) {
  var bytes = List<u8>()
  time("save it", () => { bytes = volume.save() })
  time("10,000 notes, each with its changes", () => {
    file = volume.open(path)
    for n in 0..10_000 {
      volume.write(file, n % 100, "n")
      bytes.append(volume.save_changes())
    }
  })

  volume = Volume.new(0)
  time("restore it, from {bytes.size.with_commas()} bytes", () => {
    volume = Volume.restore(bytes, video_size).volume
  })
}

fn time_video() {
  var volume = Volume.new(video_size)
  video = volume.open("video")
  time("pin 1 GiB", () => volume.pin(video))
  time("read it in pieces of 64 KiB", () => {
    for at in 0..video_size by 64 << 10 {
      if volume.read(video, at, 64 << 10).last() != 1 { panic("the video is all ones") }
    }
  })

  time("250,000 random reads, all present", () => read_scattered(edit volume, video))
  volume.unpin(video)
  time("release it", () => { _ = volume.release(video) })
  time("250,000 random reads, nearly all missing", () => read_scattered(edit volume, video))
  time("250,000 random notes", () => {
    var rng = random.new(2)
    for _ in 0..scattered { volume.write(video, rng.below(video_size), "n") }
  })

  time("pin it around them", () => volume.pin(video))
  time_saving(edit volume, "video")
  restored = volume.open("video")
  volume.unpin(restored)
  time("release it around them", () => { _ = volume.release(restored) })
  time_erasing(edit volume, restored)
}

fn time_erasing(edit volume: Volume, video: Handle) {
  var bytes = volume.save()
  time("erase half of it, 4 KiB at a time", () => {
    for at in 0..video_size / 2 by 4096 { _ = volume.erase(video, at, 4096) }
  })

  time("erase the rest at once", () => { _ = volume.erase(video, 0, 1 << 56) })
  time("save those changes, and restore it", () => {
    bytes.append(volume.save_changes())
    if Volume.restore(bytes, 0).lost != 0 { panic("the save isn't damaged") }
  })
}

fn time_folders() {
  var volume = Volume.new(1 << 30)
  units = volume.open("units")
  time("list 1,000,000 lessons", () => {
    for unit in volume.list(units) { _ = volume.list(unit.handle) }
  })

  time("add up their sizes", () => {
    if volume.status(units).size != 100_000_000 { panic("each lesson has 100 bytes") }
  })

  time("refresh them", () => volume.refresh(units))
  time_saving(edit volume, "units/unit-0/lesson-0")
  time("refresh them again", () => volume.refresh(volume.open("units")))
  time("find that nothing has changed", () => {
    if not volume.save_changes().is_empty() { panic("the course never changes") }
  })
}

fn main() {
  with Course = LargeCourse {} {
    time_video()
    time_folders()
  }
}

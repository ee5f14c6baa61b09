// Runs the program on a simulated machine.

import server/scenarios {
  CommandResult, read_file_bytes, run_command, set_disk_fault, start_command, write_file,
}

const readme: Str = embed "../README.md"
const source: Str = embed "main.stet"

test "README.md prints this program, apart from its imports" {
  expect source.cut_text("const capacity").1 is some(rest) and readme.contains("{rest}```")
}

fn on_a_machine(scene: fn()) { scenarios.run(main, autostart: false, scene) }

const blank = CommandResult { stdout: "Je ____ Anna.\n" }
const answered = CommandResult { stdout: "Je suis Anna.\n" }

const refused = CommandResult {
  exit_code: 1,
  stderr: "error: the part of the save that starts at byte 0 is damaged or out of place\n",
}

test "each run goes on from where the last one stopped" with scenarios {
  on_a_machine(() => {
    expect run_command("") == blank
    for _ in 0..2 { expect run_command("") == answered }
  })
}

test "two runs that start at once leave a save that the next can load" with scenarios {
  has_save = each(false, true)
  on_a_machine(() => {
    if has_save { expect run_command("") == blank }
    set_disk_fault(:slow(10ms))
    for run in [start_command(""), start_command("")] { expect run.wait_for_exit(1m) == 0 }
    expect run_command("") == answered
  })
}

test "however two runs overlap, it's as if one came after the other" with scenarios {
  has_save = each(false, true)
  on_a_machine(() => {
    if has_save { expect run_command("") == blank }
    scenarios.check_concurrent("", "")
  })
}

test "a run that's killed doesn't hold up one that has waited for it" with scenarios {
  on_a_machine(() => {
    expect run_command("") == blank
    set_disk_fault(:stalled("course.save"))
    first = start_command("")
    scenarios.wait(1s)
    second = start_command("")
    scenarios.wait(1m)

    first.signal(:kill)
    set_disk_fault(:ok)
    expect second.wait_for_exit(1s) == 0 and second.stdout() == answered.stdout
  })
}

fn save() -> List<u8> { read_file_bytes("course.save") else panic("a run has saved") }

fn zeros(size: Size) -> List<u8> { List.filled(size, u8(0)) }

// Returns what each file of bytes that were set aside holds.
fn set_aside() -> List<List<u8>> {
  var files = List<List<u8>>()
  while read_file_bytes("course.aside-{files.size + 1}") is some(bytes) { files.push(bytes) }
  files
}

fn notice(size: Size, number: Size) -> Text {
  "Set {size} bytes aside in course.aside-{number}, since they couldn't be restored. "
    + "Notes may be among them.\n"
}

test "zeros after a save are set aside, but a save with a bad start is left alone" with scenarios {
  on_a_machine(() => {
    expect run_command("") == blank
    write_file("course.save", save() + zeros(4096))
    expect run_command("") == CommandResult { stdout: notice(4096, 1) + answered.stdout }
    expect run_command("") == answered

    write_file("course.save", save() + zeros(10))
    expect run_command("") == CommandResult { stdout: notice(10, 2) + answered.stdout }
    expect set_aside() == [zeros(4096), zeros(10)]

    var bad = save()
    bad[0] ^= 1
    write_file("course.save", bad)
    expect run_command("") == refused
    expect save() == bad and set_aside() == [zeros(4096), zeros(10)]
  })
}

type Damage = zeros_added(u8) | junk_added(List<u8>) | cut(u16) | flipped(u16) | doubled

fn Damage.done_to(self, take bytes: List<u8>) -> List<u8> {
  match self {
    :zeros_added(size) => bytes += zeros(size)
    :junk_added(junk) => bytes += junk
    :cut(size) => bytes.truncate(bytes.size - size % (bytes.size + 1))
    :flipped(from_end) => bytes[bytes.size - 1 - from_end % bytes.size] ^= 1
    :doubled => bytes += copy bytes
  }

  bytes
}

// Tries every length, and returns the longest start of these bytes that restores as it is.
fn longest_good_start(bytes: [u8]) -> Restored? {
  for size in reverse 0..=bytes.size {
    restored = Volume.restore(bytes[..size], capacity) catch _ { continue }
    if restored.used == size { return restored }
  }

  none
}

type Damages = List<Damage> where it.size <= 4

test "whatever befalls a save, a run goes on from what's good and loses none of the rest" (
  damages: Damages,
) with scenarios {
  var empty = Volume.new(capacity)
  empty_size = empty.save().size
  on_a_machine(() => {
    expect run_command("") == blank
    var cuts = List<List<u8>>()
    for damage in damages {
      bytes = damage.done_to(save())
      write_file("course.save", bytes)
      Restored { used, lost, .. } = longest_good_start(bytes) else {
        expect run_command("") == refused
        expect save() == bytes and set_aside() == cuts
        return
      }

      var stdout = ""
      if used < bytes.size {
        cuts.push(bytes[used..])
        stdout += notice(bytes.size - used, cuts.size)
      }

      if lost > 0 {
        stdout += "{lost} damaged bytes will have to be downloaded again.\n"
      }

      stdout += if used == empty_size { blank.stdout } else { answered.stdout }
      expect run_command("") == CommandResult { stdout }
      expect save().starts_with(bytes[..used]) and set_aside() == cuts
    }

    expect run_command("") == answered
  })
}

test "whatever fails, no byte is cut before it's been stored and reported" with scenarios {
  on_a_machine(() => {
    expect run_command("") == blank
    good = save()
    write_file("course.save", good + zeros(100))
    run = simulate(() => run_command(""))
    scenarios.power_loss()
    if save() != good + zeros(100) {
      expect set_aside() == [zeros(100)] and run.stdout.starts_with(notice(100, 1))
    }

    expect run_command("").stdout.ends_with(answered.stdout)
  })
}

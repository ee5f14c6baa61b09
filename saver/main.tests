// Runs the program on a simulated machine.

import server/scenarios { CommandResult, run_command, set_disk_fault, start_command }

const readme: Str = embed "../README.md"
const source: Str = embed "main.stet"

test "README.md prints this program, apart from its imports" {
  expect source.cut_text("const capacity").1 is some(rest) and readme.contains("{rest}```")
}

fn on_a_machine(scene: fn()) { scenarios.run(main, autostart: false, scene) }

const blank = CommandResult { stdout: "Je ____ Anna.\n" }
const answered = CommandResult { stdout: "Je suis Anna.\n" }

test "each run goes on from where the last one stopped" with scenarios {
  on_a_machine(() => {
    expect run_command("") == blank
    for _ in 0..2 { expect run_command("") == answered }
  })
}

test "two runs that start at once leave a save that the next can load" with scenarios {
  has_save = each(false, true)
  on_a_machine(() => {
    if has_save { expect run_command("") == blank }
    set_disk_fault(:slow(10ms))
    for run in [start_command(""), start_command("")] { expect run.wait_for_exit(1m) == 0 }
    expect run_command("") == answered
  })
}

test "however two runs overlap, it's as if one came after the other" with scenarios {
  has_save = each(false, true)
  on_a_machine(() => {
    if has_save { expect run_command("") == blank }
    scenarios.check_concurrent("", "")
  })
}

test "a run that's killed doesn't hold up one that has waited for it" with scenarios {
  on_a_machine(() => {
    expect run_command("") == blank
    set_disk_fault(:stalled("course.save"))
    first = start_command("")
    scenarios.wait(1s)
    second = start_command("")
    scenarios.wait(1m)

    first.signal(:kill)
    set_disk_fault(:ok)
    expect second.wait_for_exit(1s) == 0 and second.stdout() == answered.stdout
  })
}

// Commands take turns at the study, even if one stalls or its lock is removed.
import tasks
import server/scenarios {
  HostProcess, becomes_true, check_concurrent, remove_file, run_command, set_disk_fault,
  start_command, wait,
}
import /src/main { with_machine }
import ./helpers/booths { codes_shown, score_first_sample, sit_down, taste }
import ./helpers/commands { codes_of, failure, products_of, saved_scores, scores_header }
import ./helpers/machine { stalling, with_study }

test "tasters who arrive at the same moment get different orders" with scenarios {
  with_study("Oat Soy Rice Pea", () => {
    shown = simulate(only: [], () => tasks.map_index(4, number => {
      booth = start_command("booth s T{number}")
      expect becomes_true(5m, () => booth.stdout().contains("Sample 1 of"))
      codes_shown(booth.stdout())
    }))

    expect shown.sorted() == List.filled_by(4, order => codes_of(order + 1)).sorted()
  })
}

test "one taster who arrives at two booths at the same moment is seated at one" with scenarios {
  with_study("Oat Soy", () => {
    seated = simulate(only: [], () => tasks.map_index(2, _ => {
      booth = start_command("booth s Ann")
      expect becomes_true(5m, () => booth.stdout().contains("Sample 1") or booth.exit_code() == 1)
      booth.stderr()
    }))

    expect seated.sorted() == ["", "That ID is in use at another booth.\n"]
  })
}

test "tasters who finish at the same moment all have their scores kept" with scenarios {
  with_study("Oat Soy", () => {
    booths = List.filled_by(3, number => sit_down("T{number}"))
    codes = simulate(only: [], () => tasks.map_index(3, number => {
      booths[number].type_text("{number + 1}\n{number + 5}\n")
      booths[number].wait_for_exit(5m)
    }))

    expect codes == [0, 0, 0]
    expect saved_scores() == ["T0: 1 5", "T1: 2 6", "T2: 3 7"]
  })
}

test "a session acts as if it ran before or after another command" with scenarios {
  other = each("booth s Bob", "scores s")
  with_study("Oat Soy", () => {
    check_concurrent(
      "booth s Ann",
      other,
      reads: ["report s", "scores s"],
      first_input: "1\n2\n",
      second_input: "3\n4\n",
    )
  })
}

test "of two leaders who set up at once, one gets their whole study" with scenarios {
  with_machine(() => {
    commands = ["init s Oat Soy", "init s Rice Pea Hemp"]
    codes = simulate(only: [], () => tasks.map_index(2, at => run_command(commands[at]).exit_code))
    expect codes.sorted() == [0, 1]
    expect products_of(1).join(" ") == if codes[0] == 0 { "Oat Soy" } else { "Rice Pea Hemp" }
  })
}

test "a taster who arrives as a ballot is set gets that ballot, or has it refused" with scenarios {
  earlier = each("", "Body Aroma")
  with_study("Oat Soy", () => {
    expect run_command("ballot s {earlier}").exit_code == 0
    (setting, tasting, typed) = ("ballot s Aroma Body", "booth s Ann", "1\n2\ny\n3\n4\ny\n")
    reads: List<Text> = ["ballot s", "scores s"]
    if each(false, true) {
      check_concurrent(setting, tasting, reads, second_input: typed)
    } else {
      check_concurrent(tasting, setting, reads, first_input: typed)
    }
  })
}

test "renames of different products at the same moment all last" with scenarios {
  with_study("Oat Soy Rice", () => {
    commands = ["rename s Oat Pea", "rename s Soy Hemp", "rename s Rice Yam"]
    codes = simulate(only: [], () => tasks.map_index(3, at => run_command(commands[at]).exit_code))
    expect codes == [0, 0, 0] and products_of(1) == ["Pea", "Hemp", "Yam"]
  })
}

test "a rename acts as if it ran before or after another command" with scenarios {
  other = each(
    "rename s Soy Hemp",
    "rename s Soy PEA",
    "rename s Oat Hemp",
    "ballot s Pea-like",
    "booth s Ann",
    "sheet s",
  )
  with_study("Oat Soy", () => {
    reads: List<Text> = ["sheet s", "ballot s", "scores s"]
    if each(false, true) {
      check_concurrent("rename s Oat Pea", other, reads, second_input: "1\n2\n")
    } else {
      check_concurrent(other, "rename s Oat Pea", reads, first_input: "1\n2\n")
    }
  })
}

// Starts a booth that hangs with the study's lock, as it looks for the booth of a taster who's
// live.
fn jam_the_lock() -> HostProcess {
  set_disk_fault(:stalled("s/study-sessions"))
  stuck = start_command("booth s Stuck")
  wait(1s)
  stuck
}

test "a command gives up on a stuck lock after 30 seconds, and works once it's free"
    with scenarios {
  command = each("report s", "booth s Ann", "init s Rice Pea")
  with_study("Oat Soy", () => {
    _ = sit_down("Bob")
    stuck = jam_the_lock()
    waiting = start_command(command)
    expect waiting.wait_for_exit(29s) is none
    expect waiting.wait_for_exit(2s) == 1 and waiting.stderr().contains("busy")
    expect waiting.stdout() == ""

    stuck.signal(:kill)
    set_disk_fault(:ok)
    expect taste("Ann", "1 2") == codes_of(2)
  })
}

test "a booth that can't get the lock keeps trying until the idle limit" with scenarios {
  with_study("Oat Soy --idle 2m", () => {
    ann = score_first_sample("Ann", 7)
    stuck = jam_the_lock()
    ann.type_text("3\n")
    expect ann.wait_for_exit(2m) is none
    expect ann.wait_for_exit(31s) == 1 and not ann.stdout().contains("saved")
    expect ann.stderr()
      == "Still trying to save. Please call the panel leader: it's busy.\n"
        + "Please call the panel leader: it's busy.\n"

    stuck.signal(:kill)
    set_disk_fault(:ok)
    expect run_command("scores s").stdout == scores_header
  })
}

test "removing a stuck lock lets no writer in, and the whole wait is still 30 seconds"
    with scenarios {
  command = each("booth s Ann", "init s Rice Pea", "ballot s Aroma", "rename s Oat Pea")
  with_study("Oat Soy", () => {
    _ = sit_down("Bob")
    _ = jam_the_lock()
    remove_file("s/study.lock")

    // This one takes the new file's lock, so the next waits for that and then for the folder's.
    _ = start_command("booth s Cy")
    wait(10s)
    waiting = start_command(command)
    expect waiting.wait_for_exit(29s) is none
    expect waiting.wait_for_exit(2s) == 1 and waiting.stderr().contains("busy")
    set_disk_fault(:ok)
  })
}

test "removing the lock of a booth that's stalled in its last save erases nobody's scores"
    with scenarios {
  with_study("Oat Soy", () => {
    ann = score_first_sample("Ann", 7)

    // She's left in her second sync, after she has loaded the study and before she replaces it.
    set_disk_fault(:slow(10s))
    ann.type_text("4\n")
    wait(15s)
    set_disk_fault(:ok)

    remove_file("s/study.lock")
    _ = taste("Bob", "1 2")
    expect ann.wait_for_exit(1m) == 0
    expect saved_scores() == ["Ann: 7 4", "Bob: 1 2"]
  })
}

// Each command that changes a study, with how to see that its change is there.
table Writer   | command: Str        | input: Str     | reader: Str | trace: Str {
  booth        | "booth s Ann"       | "7\ny\n4\ny\n" | "scores s"  | "Ann,"
  ballot       | "ballot s Aroma"    | ""             | "ballot s"  | "Aroma"
  rename       | "rename s Oat Pea"  | ""             | "sheet s"   | "Pea"
  other_booth  | "booth s Bob"       | "1\n2\n"       | "scores s"  | "Bob,"
  other_rename | "rename s Soy Hemp" | ""             | "sheet s"   | "Hemp"
}

fn Writer.has_left_its_trace(self) -> Bool { run_command(@reader).stdout.contains(@trace) }

test "wherever a command stalls and has its lock removed, no change that succeeded is undone"
    with scenarios {
  (first, second) = each(
    (Writer.booth, Writer.other_booth),
    (Writer.ballot, Writer.booth),
    (Writer.rename, Writer.other_rename),
  )
  with_study("Oat Soy", () => {
    (stalled, other) = stalling(
      () => run_command(first.command, input: first.input),
      () => {
        remove_file("s/study.lock")
        started = start_command(second.command, piped_input: second.input)
        _ = started.wait_for_exit(10s)
        started
      },
    )

    expect other.wait_for_exit(5s) == 0 and second.has_left_its_trace()
    if stalled == failure("the tasting has begun") {
      expect not first.has_left_its_trace()
    } else {
      expect stalled.exit_code == 0 and first.has_left_its_trace()
    }
  })
}

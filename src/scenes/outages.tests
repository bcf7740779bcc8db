// A seated booth waits out a failing disk or a folder that's out of reach, until the idle limit.
import io
import server/scenarios {
  read_file, remove_file, run_command, set_disk_fault, start_command, wait, write_file,
}
import ./helpers/booths { score_first_sample, sit_down, taste, wait_for_sample }
import ./helpers/commands { codes_of, head_count, saved_scores, scores_header }
import ./helpers/machine { by_hand, contents_of, stalling, with_study }

test "a booth waits out a failing disk, and the scores count once" with scenarios {
  fault: scenarios.DiskFault = each(:full, :error, :error_after(1))
  with_study("Oat Soy", () => {
    ann = score_first_sample("Ann", 7)
    set_disk_fault(fault)
    ann.type_text("3\n")
    wait(1m)
    expect ann.stderr().count("Still trying to save.") == 1 and not ann.stdout().contains("saved")

    set_disk_fault(:ok)
    expect ann.wait_for_exit(5s) == 0
    codes = codes_of(1)
    expect run_command("scores s").stdout
      == "{scores_header}Ann,1,1,1,{codes[0]},Oat,,7\nAnn,1,1,2,{codes[1]},Soy,Oat,3\n"
  })
}

test "a booth gives up on a full disk at the idle limit" with scenarios {
  with_study("Oat Soy --idle 1m", () => {
    ann = sit_down("Ann")
    set_disk_fault(:full)
    ann.type_text("7\n")
    expect ann.wait_for_exit(65s) == 1
    expect head_count() == "0 completed, 0 live, 1 abandoned"
  })
}

test "time that's lost to a failing disk counts against the idle limit" with scenarios {
  with_study("Oat Soy", () => {
    ann = sit_down("Ann")
    wait(9m)
    set_disk_fault(:full)
    ann.type_text("7\n")
    wait(2m)
    set_disk_fault(:ok)
    expect ann.wait_for_exit(5s) == 1 and ann.stderr().contains("This session has ended")
  })
}

fn move_folder(from: Str, to: Str) { by_hand(() => io.rename("./{from}", "./{to}")) }

test "a booth waits for a folder that's moved away for a moment" with scenarios {
  with_study("Oat Soy", () => {
    ann = score_first_sample("Ann", 7)
    move_folder("s", "away")
    ann.type_text("4\n")
    wait(2s)
    expect ann.stderr()
      == "Still trying to save. Please call the panel leader: there's no study in that folder.\n"

    move_folder("away", "s")
    expect ann.wait_for_exit(5s) == 0 and saved_scores() == ["Ann: 7 4"]
  })
}

type Outage =
  | moved_away
  | empty_folder
  | file_in_its_place
  | study_missing
  | study_empty
  | study_cut_short

// Returns what study.json held.
fn Outage.begin(self) -> Text {
  saved = contents_of("s/study.json")
  if self is :moved_away | :empty_folder | :file_in_its_place { move_folder("s", "away") }
  match self {
    :moved_away => {}
    :empty_folder => by_hand(() => io.make_folders("s"))
    :file_in_its_place => write_file("s", "")
    :study_missing => remove_file("s/study.json")
    :study_empty => write_file("s/study.json", "")
    :study_cut_short => write_file("s/study.json", saved.first_bytes(saved.size / 2))
  }

  saved
}

fn Outage.end(self, saved: Str) {
  if self is :moved_away | :empty_folder | :file_in_its_place {
    by_hand(() => io.remove("s"))  // This fails if a folder in its place hasn't stayed empty.
    move_folder("away", "s")
  } else if saved.starts_with(read_file("s/study.json") else "") {
    // A save that was under way may have replaced the file, and then that's kept.
    write_file("s/study.json", saved)
  }
}

test "at whatever point of a save an outage begins, every sitting survives it" with scenarios {
  outage = each(Outage.all)
  with_study("Oat Soy", () => {
    (ann, bob) = (sit_down("Ann"), sit_down("Bob"))
    ann.type_text("7\n")
    wait_for_sample(ann, 2)
    (_, saved) = stalling(
      () => {
        ann.type_text("4\n")
        wait(2s)
      },
      () => outage.begin(),
    )

    bob.type_text("1\n2\n")
    wait(2s)
    outage.end(saved)
    expect ann.wait_for_exit(5s) == 0 and bob.wait_for_exit(5s) == 0
    expect saved_scores() == ["Ann: 7 4", "Bob: 1 2"]
  })
}

test "a booth that's starting as an outage begins leaves nothing behind, and harms no sitting"
    with scenarios {
  outage = each(Outage.moved_away, Outage.empty_folder)
  with_study("Oat Soy", () => {
    bob = sit_down("Bob")
    (ann, saved) = stalling(() => run_command("booth s Ann"), () => outage.begin())
    outage.end(saved)
    bob.type_text("1\n2\n")
    expect ann.exit_code == 1 and bob.wait_for_exit(5s) == 0
    expect saved_scores() == ["Bob: 1 2"]
  })
}

test "an outage stops a new command at once, and a seated booth at the idle limit" with scenarios {
  outage = each(Outage.all)
  with_study("Oat Soy --idle 1m", () => {
    ann = sit_down("Ann")
    saved = outage.begin()
    for command in ["booth s Bob", "report s", "ballot s Aroma", "rename s Oat Pea"] {
      expect start_command(command).wait_for_exit(500ms) == 1
    }

    ann.type_text("7\n")
    expect ann.wait_for_exit(59s) is none and ann.stderr().count("Still trying to save.") == 1
    expect ann.wait_for_exit(3s) == 1
    outage.end(saved)
    expect head_count() == "0 completed, 0 live, 1 abandoned"
  })
}

test "a different study that appears during an outage ends the session, and is left alone"
    with scenarios {
  with_study("Oat Soy", () => {
    ann = sit_down("Ann")
    move_folder("s", "away")
    ann.type_text("7\n")
    expect ann.wait_for_exit(2s) is none
    expect run_command("init s Oat Soy").exit_code == 0
    other = contents_of("s/study.json")
    expect ann.wait_for_exit(5s) == 1 and ann.stderr().contains("the study was replaced")
    expect contents_of("s/study.json") == other
  })
}

fn copy_sessions(from: Path) {
  io.make_folders("s/study-sessions")
  for name in io.list_names("{from}/study-sessions") { io.save("s/study-sessions/{name}", "") }
}

// The same happens to a folder that's moved to another disk and back.
fn replace_folder_by_copy() {
  move_folder("s", "old")
  by_hand(() => {
    copy_sessions("old")
    for name in ["study.json", "study-key.json"] { io.copy_file("old/{name}", "s/{name}") }
  })
}

test "at whatever point of a save a copy replaces the folder, the scores end up in the copy"
    with scenarios {
  with_study("Oat Soy", () => {
    ann = score_first_sample("Ann", 7)
    (code, _) = stalling(
      () => {
        ann.type_text("4\n")
        ann.wait_for_exit(5s)
      },
      () => replace_folder_by_copy(),
    )

    expect code == 0 and saved_scores() == ["Ann: 7 4"]
  })
}

test "a sitting survives a slow copy of its folder, whichever files come back before study.json"
    with scenarios {
  with_study("Oat Soy", () => {
    ann = sit_down("Ann")
    move_folder("s", "away")
    ann.type_text("7\n")
    wait(1s)
    by_hand(() => {
      io.make_folders("s")
      if each(false, true) { io.copy_file("away/study.lock", "s/study.lock") }
      if each(false, true) {
        io.make_folders("s/study-sessions")
        if each(false, true) { copy_sessions("away") }
      }

      io.copy_file("away/study.json", "s/study.json")
    })

    expect ann.wait_for_exit(1s) is none
    by_hand(() => {
      copy_sessions("away")
      for name in ["study.lock", "study-key.json"] { io.copy_file("away/{name}", "s/{name}") }
    })

    ann.type_text("4\n")
    expect ann.wait_for_exit(5s) == 0 and saved_scores() == ["Ann: 7 4"]
  })
}

test "once a booth has saved in a folder that came back as a copy, the others find it running"
    with scenarios {
  with_study("Oat Soy", () => {
    ann = sit_down("Ann")
    replace_folder_by_copy()
    ann.type_text("7\n")
    wait_for_sample(ann, 2)
    expect taste("Bob", "1 2") == codes_of(2)
    ann.type_text("4\n")
    expect ann.wait_for_exit(5s) == 0 and saved_scores() == ["Ann: 7 4", "Bob: 1 2"]
  })
}

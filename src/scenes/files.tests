// Files that are damaged, edited, linked or read-only, and keys from other studies.
import file_details
import io
import server/scenarios { CommandResult, read_file, remove_file, run_command, write_file }
import ./helpers/booths { sit_down, taste }
import ./helpers/commands { codes_of, damaged_study, failure, products_of, saved_scores, wrong_key }
import ./helpers/machine { by_hand, contents_of, with_files, with_study }
import ./helpers/saved_files { ballot_study, first_key, first_study }

test "damaged files are reported, and a lost lock file does no harm" with scenarios {
  with_study("Oat Soy", () => {
    remove_file("s/study.lock")
    expect products_of(1) == ["Oat", "Soy"]
    write_file("s/study-key.json", `{"products":["Oat"]}`)
    expect run_command("sheet s") == failure(wrong_key)
    write_file("s/study.json", "\{}")
    expect run_command("sheet s") == failure(damaged_study)
  })
}

test "a study that breaks a rule is reported, and is neither served nor overwritten"
    with scenarios {
  (sound, broken) = each(
    ("[131,307]", "[131,131]"),
    ("[243,280]", "[243,307]"),
    ("[243,280]", "[243]"),
    (",[243,280]", ""),
    ("600000", "0"),
    ("600000", "999"),
    ("600000", "-600000"),
    (`"order":1`, `"order":2`),
    ("[7,2]", "[7]"),
    ("[7,2]", "[7,0]"),
    ("[7,2]", "[7,10]"),
    (`"sessions_started":2`, `"sessions_started":1`),
    (`"bob":`, `"ann":`),
  )
  damaged = first_study.replace(sound, broken)
  with_files(damaged, first_key, () => {
    for command in ["sheet s", "report s", "scores s", "ballot s", "ballot s Aroma"] {
      expect run_command(command) == failure(damaged_study)
    }

    expect run_command("booth s Cy", input: "1\n2\n")
      == CommandResult { exit_code: 1, stderr: "Please call the panel leader: {damaged_study}.\n" }
    expect read_file("s/study.json") == damaged
  })
}

test "a study whose scores don't fit its ballot is reported as damaged" with scenarios {
  (sound, broken) = each(
    ("[20,5,11,1]", "[20,5]"),
    ("[20,5,11,1]", "[20,5,11,1,1]"),
    ("[20,5,11,1]", "[21,5,11,1]"),
    ("[20,5,11,1]", "[20,5,11,6]"),
    ("[20,5,11,1]", "[20,5,0,1]"),
    (`,{"name":"Body","top":5}`, ""),
    (`{"name":"Aroma","top":20},{"name":"Body","top":5}`, ""),
  )
  with_files(ballot_study.replace(sound, broken), first_key, () => {
    expect run_command("scores s") == failure(damaged_study)
  })
}

test "the leader's commands refuse any key but the study's own" with scenarios {
  command = each("sheet s", "report s", "scores s")
  with_study("Oat Soy", () => {
    _ = taste("Ann", "1 2")
    before = run_command(command)
    own = contents_of("s/study-key.json")
    expect run_command("init other Rice Hemp").exit_code == 0
    expect run_command("init swapped Soy Oat").exit_code == 0
    keys: List<Text> = [
      contents_of("other/study-key.json"),
      contents_of("swapped/study-key.json"),
      `{"products":["Rice","Hemp"]}`,
      own.replace(`"Soy"`, `"Soy","Pea"`),
      own.first_bytes(own.size - 1),
    ]
    for key in keys {
      write_file("s/study-key.json", key)
      expect run_command(command) == failure(wrong_key)
    }

    write_file("s/study-key.json", own)
    expect run_command(command) == before and before.stdout.contains("Oat")
  })
}

test "a key that's edited by hand is believed" with scenarios {
  with_study("Oot Soy", () => {
    write_file("s/study-key.json", contents_of("s/study-key.json").replace("Oot", "Oat"))
    expect products_of(1) == ["Oat", "Soy"]
  })
}

test "study.json may be a link within its folder, which may be reached by a link" with scenarios {
  with_study("Oat Soy", () => {
    by_hand(() => {
      io.rename("s/study.json", "s/round1.json")
      file_details.make_symlink("round1.json", "s/study.json")
      io.rename("s", "real")
      file_details.make_symlink("real", "s")
    })

    _ = taste("Ann", "1 2")
    expect saved_scores() == ["Ann: 1 2"] and contents_of("real/round1.json").contains("Ann")
  })
}

test "anything in a study's folder may be a link to somewhere else in there" with scenarios {
  with_study("Oat Soy", () => {
    bob = sit_down("Bob")
    names = ["study-key.json", "study-sessions", "study.json", "study.lock"]
    name = each(names)
    by_hand(() => {
      expect io.list_names("s").join(" ") == names.join(" ")
      io.rename("s/{name}", "s/kept")
      file_details.make_symlink("kept", "s/{name}")
    })

    expect taste("Ann", "1 2") == codes_of(2)
    bob.type_text("3\n4\n")
    expect bob.wait_for_exit(5s) == 0
    expect saved_scores() == ["Bob: 3 4", "Ann: 1 2"]
  })
}

test "the results can be read from a read-only folder" with scenarios {
  with_study("Oat Soy", () => {
    _ = taste("Ann", "1 2")
    by_hand(() => {
      file_details.chmod("s/study.lock", 0o444)
      file_details.chmod("s", 0o555)
    })

    expect saved_scores() == ["Ann: 1 2"]
  })
}

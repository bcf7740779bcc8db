// Tasters who walk away or pass the idle limit, and those who come back.
import server/scenarios { CommandResult, run_command, wait, write_file }
import ./helpers/booths {
  Leaving, codes_shown, leave, score_first_sample, session_ended, sit_down, taste, welcome_back,
}
import ./helpers/commands { codes_of, head_count, saved_scores, scores_header }
import ./helpers/machine { with_files, with_study }
import ./helpers/saved_files { anns_scores, first_key, first_study, with_ballot_study }

test "however a taster leaves, their order is refilled, and is theirs if they return"
    with scenarios {
  way = each(Leaving.all)
  with_study("Oat Soy Rice Pea", () => {
    ann = score_first_sample("Ann", 1)
    expect run_command("booth s Ann")
      == CommandResult { exit_code: 1, stderr: "That ID is in use at another booth.\n" }
    expect taste("Bob", "5 5 5 5") == codes_of(2)

    leave(ann, way)
    expect taste("Cy", "5 5 5 5") == codes_of(1)
    back = run_command("booth s Ann", input: "9\n9\n9\n9\n")
    expect back.exit_code == 0 and codes_shown(back.stdout) == codes_of(1)
    expect back.stdout.starts_with(welcome_back)
    expect taste("Di", "5 5 5 5") == codes_of(3)
  })
}

test "a capital Q leaves too" with scenarios {
  with_study("Oat Soy", () => {
    expect run_command("booth s Ann", input: "Q\n1\n2\n").exit_code == 1
    expect run_command("scores s").stdout == scores_header
  })
}

test "leaving at any prompt before the last y abandons the session" with scenarios {
  (way, answered) = (each(Leaving.all), each(0..=5))
  with_ballot_study(() => {
    bob = sit_down("Bob")
    bob.type_text("1\n2\ny\n3\n4\n".first_bytes(2 * answered))
    wait(1s)
    expect head_count() == "1 completed, 1 live, 0 abandoned"
    leave(bob, way)
    expect head_count() == "1 completed, 0 live, 1 abandoned" and saved_scores() == [anns_scores]
    expect taste("Bob", "9 5 y 8 5 y") == ["243", "280"]
      and saved_scores() == [anns_scores, "Bob: 9 5 8 5"]
  })
}

test "a taster isn't abandoned because their booth couldn't be looked for" with scenarios {
  // Bob is live in this study.
  with_files(first_study, first_key, () => {
    write_file("s/study-sessions", "not a folder")
    report = run_command("report s")
    expect report.exit_code == 1 and report.stdout == "" and report.stderr.contains("1.lock")
  })
}

test "a slow taster is live for as long as the scores keep coming" with scenarios {
  with_study("Oat Soy --idle 1m", () => {
    ann = sit_down("Ann")
    wait(50s)
    ann.type_text("1\n")
    wait(50s)
    expect taste("Bob", "5 5") == codes_of(2)
    ann.type_text("2\n")
    expect ann.wait_for_exit(5s) == 0
  })
}

test "answers that aren't scores don't restart the idle limit, which is 10 minutes" with scenarios {
  with_study("Oat Soy", () => {
    ann = sit_down("Ann")
    for _ in 0..3 {
      wait(199s)
      ann.type_text("nice\n")
    }

    expect ann.exit_code() is none
    expect head_count() == "0 completed, 1 live, 0 abandoned"
    expect ann.wait_for_exit(5s) == 1 and ann.stderr().contains("No score came in time")
  })
}

test "each score and each y restarts the idle limit, for the other booths too" with scenarios {
  with_ballot_study(() => {
    bob = sit_down("Bob")
    for typed in ["1", "b\n2", "3", "y", "4", "5", "b\n1"] {
      bob.type_text("{typed}\n")
      wait(9m)
      expect head_count() == "1 completed, 1 live, 0 abandoned"
      expect run_command("booth s Bob").stderr == "That ID is in use at another booth.\n"
    }

    bob.type_text("y\n")
    expect bob.wait_for_exit(5s) == 0 and saved_scores() == [anns_scores, "Bob: 2 3 4 1"]
  })
}

test "going back doesn't restart the idle limit, and nor does a wrong answer" with scenarios {
  (given, typed) = (each("", "1\n", "1\n2\n"), each("b\n", "99\n"))
  with_ballot_study(() => {
    bob = sit_down("Bob")
    bob.type_text(given)
    for _ in 0..3 {
      wait(199s)
      bob.type_text(typed)
    }

    expect bob.exit_code() is none and head_count() == "1 completed, 1 live, 0 abandoned"
    scenarios.move_clock(5s)  // The report goes by the date, and the booth by its own timer.
    expect head_count() == "1 completed, 0 live, 1 abandoned" and bob.exit_code() is none
    expect bob.wait_for_exit(5s) == 1 and bob.stderr().contains("No score came in time")
  })
}

test "a session that's abandoned under its booth can't be finished there" with scenarios {
  with_study("Oat Soy", () => {
    ann = score_first_sample("Ann", 1)
    scenarios.move_clock(11m)
    ann.type_text("2\n")
    expect ann.wait_for_exit(5s) == 1 and not ann.stdout().contains("saved")
    expect ann.stderr() == session_ended
    expect run_command("scores s").stdout == scores_header
  })
}

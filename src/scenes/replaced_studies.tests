// Booths that are still open when their study is replaced, by another or by a backup.
import server/scenarios { remove_file, run_command, wait, write_file }
import ./helpers/booths { codes_shown, leave, score_first_sample, session_ended, sit_down }
import ./helpers/commands { codes_of, saved_scores, scores_header }
import ./helpers/machine { contents_of, with_study }

test "a booth doesn't put its scores in a study that replaced its own" with scenarios {
  with_study("Oat Soy", () => {
    ann = sit_down("Ann")
    remove_file("s/study.json")
    expect run_command("init s Rice Pea Hemp").exit_code == 0
    ann.type_text("1\n")
    expect ann.wait_for_exit(5s) == 1
    expect ann.stderr()
      == "Please call the panel leader: the study was replaced during this session.\n"
  })
}

test "a booth that's left over from a replaced study doesn't hold up the new one" with scenarios {
  with_study("Oat Soy", () => {
    stale = sit_down("Ann")
    remove_file("s/study.json")
    expect run_command("init s Rice Pea").exit_code == 0

    // This has the same taster and size as the stale one.
    fresh = sit_down("Ann")
    stale.type_text("1\n1\n")
    expect stale.wait_for_exit(5s) == 1
    fresh.type_text("8\n9\n")
    expect fresh.wait_for_exit(5s) == 0
    codes = codes_of(1)
    expect run_command("scores s").stdout
      == "{scores_header}Ann,1,1,1,{codes[0]},Rice,,8\nAnn,1,1,2,{codes[1]},Pea,Rice,9\n"
  })
}

test "after a backup is put back, a taster's first booth ends and her second carries on"
    with scenarios {
  with_study("Oat Soy", () => {
    bob = sit_down("Bob")
    backup = contents_of("s/study.json")
    first = score_first_sample("Ann", 9)
    leave(bob, :types_q)
    write_file("s/study.json", backup)
    second = sit_down("Ann")
    expect codes_shown(first.stdout()) == codes_of(2)
      and codes_shown(second.stdout()) == codes_of(1)

    first.type_text("1\n")
    expect first.wait_for_exit(5s) == 1 and first.stderr() == session_ended
    second.type_text("2\n8\n")
    expect second.wait_for_exit(5s) == 0 and saved_scores() == ["Ann: 2 8"]
  })
}

test "a session that a backup doesn't have is never taken for one that's started after it"
    with scenarios {
  (has_been_before, bob_stays, typed) = (each(false, true), each(false, true), each(0..=2))
  with_study("Oat Soy", () => {
    bob = sit_down("Bob")
    if has_been_before { leave(sit_down("Ann"), :types_q) }
    backup = contents_of("s/study.json")
    first = sit_down("Ann")
    if not bob_stays { leave(bob, :types_q) }
    write_file("s/study.json", backup)

    // She may get the same order or another, and may have finished there or not.
    second = sit_down("Ann")
    second.type_text("2\n8\n".first_bytes(2 * typed))
    wait(1s)
    first.type_text("9\n1\n")
    expect first.wait_for_exit(5s) == 1 and first.stderr() == session_ended

    if typed < 2 { second.type_text("2\n8\n".last_bytes(4 - 2 * typed)) }
    expect second.wait_for_exit(5s) == 0 and saved_scores() == ["Ann: 2 8"]
    scores = run_command("scores s").stdout
    expect scores.lines()[1..].filter_map(row => row.split(',').get(4)).join(" ")
      == codes_shown(second.stdout()).join(" ")
  })
}

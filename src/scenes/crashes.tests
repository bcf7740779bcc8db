// Kills, power cuts and failing disks, at each file operation of a command.
import server/scenarios { check_all_or_nothing, run_command }
import /src/main { with_machine }
import ./helpers/booths { taste, thanks }
import ./helpers/commands { codes_of, failure, products_of, saved_scores, scores_header }
import ./helpers/machine { with_study }

test "whatever fails, init makes a whole study or none" with scenarios {
  with_machine(() => {
    first = simulate(() => run_command("init s Oat Soy"))
    second = run_command("init s Rice Pea")
    if second.exit_code == 0 {
      expect first.exit_code != 0 and products_of(1) == ["Rice", "Pea"]
    } else {
      expect second == failure("that folder already has a study")
        and products_of(1) == ["Oat", "Soy"]
    }
  })
}

test "whatever fails, a session counts in full or not at all, and its taster can finish"
    with scenarios {
  with_study("Oat Soy", () => {
    bob = taste("Bob", "5 6")
    others = "{scores_header}Bob,1,1,1,{bob[0]},Oat,,5\nBob,1,1,2,{bob[1]},Soy,Oat,6\n"
    first = simulate(() => run_command("booth s Ann", input: "1\n2\n"))
    scenarios.power_loss()

    ann = codes_of(2)
    saved = run_command("scores s").stdout
    if saved == others {
      expect not first.stdout.contains("Your scores are saved")
      expect taste("Ann", "8 9") == ann
      rows = run_command("scores s").stdout.lines().map(line => copy line)
      expect rows.size == 5 and rows[3].ends_with(",Soy,,8") and rows[4].ends_with(",Oat,Soy,9")
    } else {
      expect saved == "{others}Ann,1,2,1,{ann[0]},Soy,,1\nAnn,1,2,2,{ann[1]},Oat,Soy,2\n"
    }
  })
}

test "whatever fails, a taster who's told that they've finished has their scores kept"
    with scenarios {
  with_study("Oat Soy", () => {
    _ = simulate(() => run_command("booth s Ann", input: "1\n2\n"))
    has_finished = run_command("booth s Ann").stderr.contains("already finished")
    scenarios.power_loss()
    expect run_command("scores s").stdout.lines().size == if has_finished { 3 } else { 1 }
  })
}

test "whatever fails, a ballot's scores count in full or not at all" with scenarios {
  with_study("Oat Soy", () => {
    expect run_command("ballot s Aroma Body").exit_code == 0
    ann = simulate(() => run_command("booth s Ann", input: "1\n2\ny\n3\n9\nb\n4\ny\n"))
    scenarios.power_loss()
    saved = saved_scores()
    expect saved == ["Ann: 1 2 3 4"] or (saved.is_empty() and not ann.stdout.contains(thanks))
  })
}

test "whatever fails, a ballot is replaced whole or not at all" with scenarios {
  with_study("Oat Soy", () => {
    expect run_command("ballot s Sweet").exit_code == 0
    check_all_or_nothing("ballot s Aroma Body:5", reads: ["ballot s", "sheet s"])
  })
}

test "whatever fails, a rename leaves the old name or the new one" with scenarios {
  with_study("Oatt Soy", () => {
    _ = taste("Ann", "1 2")
    check_all_or_nothing("rename s Oatt Oat", reads: ["sheet s", "scores s"])
  })
}

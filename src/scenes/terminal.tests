// On a terminal, only what's typed after a prompt appears can answer it.
import server/scenarios { becomes_true, set_disk_fault, start_command, wait }
import ./helpers/booths { Mark, aroma_prompt, body_prompt, spaced, wait_for_sample }
import ./helpers/commands { saved_scores }
import ./helpers/machine { with_study }
import ./helpers/saved_files { anns_scores, with_ballot_study }

test "a score that's typed again during a slow save isn't given to the next sample" with scenarios {
  with_study("Oat Soy", () => {
    ann = start_command("booth s Ann", has_terminal: true)
    wait_for_sample(ann, 1)
    set_disk_fault(:stalled("s/study.lock"))
    for _ in 0..2 {
      ann.type_text("7\r")
      wait(5s)
    }

    set_disk_fault(:ok)
    wait_for_sample(ann, 2)
    ann.type_text("3\r")
    expect ann.wait_for_exit(5s) == 0
    expect saved_scores() == ["Ann: 7 3"]
  })
}

// What someone may type at a booth that isn't asking for anything.
type Stray = score(Mark) | half_typed(Mark) | enter | q

data Turn { strays: List<Stray>, score: Mark, is_disk_full: Bool } where strays.size <= 4

fn Stray.keys(self) -> Text {
  match self {
    :score(mark) => "{mark}\r"
    :half_typed(mark) => "{mark}"
    :enter => "\r"
    :q => "q\r"
  }
}

test "on a terminal, each sample gets the score that was typed while it was asked for" (
  turns: [Turn; 3],
) with scenarios {
  with_study("Oat Soy Rice", () => {
    set_disk_fault(:stalled("s/study.lock"))
    ann = start_command("booth s Ann", has_terminal: true)
    for at, turn in turns {
      for stray in turn.strays {
        wait(1s)
        ann.type_text(stray.keys())
      }

      set_disk_fault(:ok)
      wait_for_sample(ann, at + 1)
      set_disk_fault(if turn.is_disk_full { :full } else { :stalled("s/study.lock") })
      ann.type_text("{turn.score}\r")
    }

    set_disk_fault(:ok)
    expect ann.wait_for_exit(5s) == 0
    expect saved_scores() == ["Ann: {spaced(turns.map(turn => Int(turn.score)))}"]
  })
}

test "on a terminal, what's typed ahead neither answers a question nor keeps a sample"
    with scenarios {
  with_ballot_study(() => {
    bob = start_command("booth s Bob", has_terminal: true)
    for _ in 0..2 {
      for (prompt, keys) in [
        (aroma_prompt, "3\r3\r"),
        (body_prompt, "4\ry\r"),
        ("go back: ", "b\rb\r"),
        (body_prompt, "5\r"),
        ("go back: ", "y\r1\r"),
      ] {
        expect becomes_true(5s, () => bob.stdout().ends_with(prompt))
        bob.type_text(keys)
      }
    }

    expect bob.wait_for_exit(5s) == 0 and saved_scores() == [anns_scores, "Bob: 3 5 3 5"]
  })
}

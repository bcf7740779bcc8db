// What's kept from the booths and out of the shared files.
import server/scenarios { CommandResult, remove_file, run_command, write_file }
import ./helpers/booths { score_first_sample, taste }
import ./helpers/machine { contents_of, with_study }

test "only the key has the names, and no file has an unfinished session's scores" with scenarios {
  with_study("Oatmeal Soybean --scale 99999999", () => {
    _ = taste("Ann", "1 87654321")
    bob = score_first_sample("Bob", 76543218)
    expect scenarios.count_files_containing("87654321") == 1
    expect scenarios.count_writes_containing("76543218") == 0
    for name in ["Oatmeal", "Soybean"] {
      expect scenarios.count_files_containing(name) == 1
      expect contents_of("s/study-key.json").contains(name)
    }
  })
}

test "a booth needs no names, and doesn't show a folder that's named after them" with scenarios {
  with_study("Oat Soy", () => {
    remove_file("s/study-key.json")
    expect taste("Ann", "1 2").size == 2

    write_file("Oat-or-Soy/study.json/in-the-way", "")
    broken = run_command("booth Oat-or-Soy Ann")
    expect broken
      == CommandResult { exit_code: 1, stderr: "Please call the panel leader: it's a folder.\n" }
  })
}

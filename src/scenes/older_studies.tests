// Studies that earlier versions saved still open, and keep all their tasters.
import unicode
import server/scenarios { CommandResult, run_command, write_file }
import ./helpers/booths { samples_screen, taste, thanks, welcome_back }
import ./helpers/commands { failure, saved_scores, scores_header, wrong_key }
import ./helpers/machine { contents_of, with_files }
import ./helpers/saved_files { first_key, first_study, key_file, study_file }

test "a study from the first version can be finished, but not with a newer study's key"
    with scenarios {
  with_files(first_study, first_key, () => {
    expect taste("Bob", "4 5") == ["243", "280"]
    expect run_command("scores s").stdout
      == scores_header
        + "Ann,1,1,1,131,Oat,,7\nAnn,1,1,2,307,Soy,Oat,2\n"
        + "Bob,2,2,1,243,Soy,,4\nBob,2,2,2,280,Oat,Soy,5\n"

    // The first version refuses a field that it doesn't know, and its booths may still be running.
    expect not contents_of("s/study.json").contains(`"id"`)
    expect not contents_of("s/study.json").contains(`"ballot"`)

    expect run_command("init other Rice Hemp").exit_code == 0
    write_file("s/study-key.json", contents_of("other/study-key.json"))
    expect run_command("scores s") == failure(wrong_key)
  })
}

test "two tasters whom an earlier version told apart by a space both keep their sessions"
    with scenarios {
  saved = first_study
    .replace(`"ann":{"name":"Ann"`, `"al b":{"name":"Al B"`)
    .replace(`"bob":{"name":"Bob"`, `"al  b":{"name":"Al  B"`)
  with_files(saved, first_key, () => {
    expect run_command("booth s 'Al B'").stderr.contains("already finished")
    expect taste("'Al  B'", "4 5") == ["243", "280"]
    expect saved_scores() == ["Al B: 7 2", "Al  B: 4 5"]
  })
}

test "two tasters whom an earlier version told apart by an i both keep their sessions"
    with scenarios {
  (finished, unfinished) =
    each(("Işık", "IŞIK"), ("IŞIK", "Işık"), ("İpek", "ipek"), ("ipek", "İpek"))
  unseen = each("", "\u{200b}")
  saved = first_study
    .replace(`"ann":{"name":"Ann"`, "\"{unicode.name_key(finished)}\":\{\"name\":\"{finished}\"")
    .replace(
      `"bob":{"name":"Bob"`,
      "\"{unicode.name_key(unfinished)}\":\{\"name\":\"{unfinished}\"",
    )
  with_files(saved, first_key, () => {
    expect run_command("booth s {finished}{unseen}").stderr.contains("already finished")
    expect taste("{unfinished}{unseen}", "4 5") == ["243", "280"]
    expect saved_scores() == ["{finished}: 7 2", "{unfinished}: 4 5"]
  })
}

test "IŞIK is welcomed back to an older study in which Işık has finished" with scenarios {
  saved = study_file(products: 2, tasters: [
    `"işık":{"name":"Işık","order":0,"attempts":1,"session":0,"state":{"completed":[7,4]}}`,
    `"işik":{"name":"IŞIK","order":1,"attempts":1,"session":1,"state":"abandoned"}`,
  ])
  with_files(saved, key_file(["İncir", "Soy"]), () => {
    expect run_command("booth s IŞIK", input: "3\n9\n")
      == CommandResult { stdout: welcome_back + samples_screen([415, 600]) + thanks }
  })
}

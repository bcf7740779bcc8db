// Tastings from start to finish, with all that each command prints.
import server/scenarios { CommandResult, run_command }
import ./helpers/booths {
  id_prompt, id_query, keep_prompt, samples_screen, thanks, welcome, welcome_back,
}
import ./helpers/commands { bad_name, failure, renamed, scores_header, taken_name, unknown_name }
import ./helpers/machine { contents_of, with_files }
import ./helpers/saved_files { key_file, study_file }

test "a study from before there were ballots takes one, and runs to its results" with scenarios {
  (aroma, coating) = ("Aroma, from 1 to 9: ", "Mouth coating, from 1 to 5: ")
  both = aroma + coating
  with_files(study_file(products: 3), key_file(["Oat", "Soy", "Rice"]), () => {
    refused = run_command("ballot s Aroma 'Coating, OAT-like:5'")
    expect refused.exit_code == 2 and refused.stdout == "" and refused.stderr.contains("OAT-like")
    expect run_command("ballot s Aroma 'Mouth coating:5'")
      == CommandResult { stdout: "Aroma: 1 to 9\nMouth coating: 1 to 5\n" }

    ann = samples_screen(
      [551, 345, 917],
      [
        both + keep_prompt("7, 3"),
        "{both}Please type a whole number from 1 to 5.\n{coating}{keep_prompt("4, 5")}",
        "{both}{keep_prompt("8, 1")}Please type y or b.\n{keep_prompt("8, 1")}",
      ],
    )
    expect run_command("booth s Ann", input: "7\n3\ny\n4\n6\n5\ny\n8\n1\n8\nY\n")
      == CommandResult { stdout: welcome + ann + thanks }

    bob = run_command("booth s Bob", input: "1\n1\ny\n1\n1\ny\n1\n1\nq\n")
    expect bob.exit_code == 1 and bob.stderr.contains("left")
    expect bob.stdout
      == welcome + samples_screen([415, 600, 576], List.filled(3, both + keep_prompt("1, 1")))

    cy = samples_screen(
      [415, 600, 576],
      [
        "{both}{keep_prompt("2, 2")}{coating}{both}{keep_prompt("5, 1")}",
        "{aroma}Please type a whole number from 1 to 9.\n{both}{keep_prompt("9, 2")}",
        "{both}{keep_prompt("6, 3")}{coating}{keep_prompt("6, 4")}",
      ],
    )
    expect run_command("booth s Cy", input: "2\n2\nb\nB\n5\n1\ny\nb\n9\n2\ny\n6\n3\nb\n4\ny\n")
      == CommandResult { stdout: welcome + cy + thanks }

    expect run_command("ballot s 'Mouth coating:5' Aroma") == failure("the tasting has begun")
    report = """
      Tasters: 2 completed, 0 live, 1 abandoned

      Aroma from 1 to 9, in completed sessions
      Product  Scores  Mean
      Oat           2  6.50
      Soy           2  4.50
      Rice          2  8.50

      Mouth coating from 1 to 5, in completed sessions
      Product  Scores  Mean
      Oat           2  3.50
      Soy           2  3.00
      Rice          2  1.50

      Orders
      Order  Completed  Live  Abandoned  Short  Products
      1              1     0          0      0  Oat, Soy, Rice
      2              1     0          1      0  Soy, Rice, Oat
      3              0     0          0      1  Rice, Oat, Soy
      4              0     0          0      1  Rice, Soy, Oat
      5              0     0          0      1  Oat, Rice, Soy
      6              0     0          0      1  Soy, Oat, Rice

      Times served in each position
      Product  1  2  3
      Oat      1  0  1
      Soy      1  1  0
      Rice     0  1  1

      Times served straight after each product
      Product  after Oat  after Soy  after Rice
      Oat              -          0           1
      Soy              1          -           0
      Rice             0          2           -

      Imbalance that remains
      Table         Fewest  Most  Gap
      Positions          0     1    1
      Predecessors       0     2    2

      Evening out the orders takes 4 more completed sessions.

      Unfinished
      Taster  Order  Session
      Bob         2  abandoned

      """
    expect run_command("report s") == CommandResult { stdout: report }

    scores = """
      taster,attempt,order,position,code,product,previous,question,score
      Ann,1,1,1,551,Oat,,Aroma,7
      Ann,1,1,1,551,Oat,,Mouth coating,3
      Ann,1,1,2,345,Soy,Oat,Aroma,4
      Ann,1,1,2,345,Soy,Oat,Mouth coating,5
      Ann,1,1,3,917,Rice,Soy,Aroma,8
      Ann,1,1,3,917,Rice,Soy,Mouth coating,1
      Cy,1,2,1,415,Soy,,Aroma,5
      Cy,1,2,1,415,Soy,,Mouth coating,1
      Cy,1,2,2,600,Rice,Soy,Aroma,9
      Cy,1,2,2,600,Rice,Soy,Mouth coating,2
      Cy,1,2,3,576,Oat,Rice,Aroma,6
      Cy,1,2,3,576,Oat,Rice,Mouth coating,4

      """
    expect run_command("scores s") == CommandResult { stdout: scores }
  })
}

test "products are renamed in the middle of a tasting, for earlier sessions too" with scenarios {
  saved = study_file(products: 3, tasters: [
    `"ann":{"name":"Ann","order":0,"attempts":1,"session":0,"state":{"completed":[7,4,8]}}`,
    `"bob":{"name":"Bob","order":1,"attempts":1,"session":1,"state":"abandoned"}`,
  ])
  with_files(saved, key_file(["Oatt", "Soy", "Rice"]), () => {
    expect run_command("rename s Oatt Oat") == renamed("Oatt", "Oat")
    expect run_command("rename s ' SOY ' 'Soy, unsweetened'") == renamed("Soy", "Soy, unsweetened")
    expect run_command("rename s Rice oAT") == bad_name("oAT", taken_name)
    expect run_command("rename s Oatt Barley") == bad_name("Oatt", unknown_name)
    expect run_command("rename s rice RICE") == renamed("Rice", "RICE")
    expect contents_of("s/study.json") == saved

    expect run_command("booth s Bob", input: "5\n9\n6\n")
      == CommandResult { stdout: welcome_back + samples_screen([415, 600, 576]) + thanks }

    scores = """
      taster,attempt,order,position,code,product,previous,score
      Ann,1,1,1,551,Oat,,7
      Ann,1,1,2,345,"Soy, unsweetened",Oat,4
      Ann,1,1,3,917,RICE,"Soy, unsweetened",8
      Bob,2,2,1,415,"Soy, unsweetened",,5
      Bob,2,2,2,600,RICE,"Soy, unsweetened",9
      Bob,2,2,3,576,Oat,RICE,6

      """
    expect run_command("scores s") == CommandResult { stdout: scores }

    sheet = """
      Order  Position  Code  Product
      1      1         551   Oat
      1      2         345   Soy, unsweetened
      1      3         917   RICE
      2      1         415   Soy, unsweetened
      2      2         600   RICE
      2      3         576   Oat
      3      1         895   RICE
      3      2         110   Oat
      3      3         704   Soy, unsweetened
      4      1         442   RICE
      4      2         493   Soy, unsweetened
      4      3         928   Oat
      5      1         495   Oat
      5      2         416   RICE
      5      3         307   Soy, unsweetened
      6      1         172   Soy, unsweetened
      6      2         595   Oat
      6      3         215   RICE

      """
    expect run_command("sheet s") == CommandResult { stdout: sheet }
  })
}

test "a tasting with stray answers, a number for an ID and Turkish names runs to its results"
    with scenarios {
  with_files(study_file(products: 2), key_file(["İncir", "Soy"]), () => {
    expect run_command("ballot s Aroma 'incir tadı'").exit_code == 2
    expect run_command("booth s", input: "7\n4\n5\n").exit_code == 1
    expect run_command("booth s", input: "q\nno\n3\nY\nİpek\n5\n6\n") == CommandResult {
      stdout: "{id_prompt}{id_query("q")}{id_prompt}{id_query("3")}{id_query("Y")}"
        + "{welcome}{samples_screen([551, 345])}{thanks}",
    }

    expect run_command("booth s", input: "12\n\n 7 \nYES\n8\n2\n") == CommandResult {
      stdout: "{id_prompt}{id_query("12")}{id_prompt}{id_query("7")}"
        + "{welcome}{samples_screen([415, 600])}{thanks}",
    }

    expect run_command("booth s ipek", input: "1\n2\n") == CommandResult {
      exit_code: 1,
      stderr: "You've already finished this tasting. Thank you.\n",
    }

    expect run_command("rename s incir Fig") == renamed("İncir", "Fig")
    expect run_command("scores s").stdout
      == scores_header
        + "İpek,1,1,1,551,Fig,,5\nİpek,1,1,2,345,Soy,Fig,6\n"
        + "7,1,2,1,415,Soy,,8\n7,1,2,2,600,Fig,Soy,2\n"
  })
}

// The CSV and the report. model.tests compares them with a model too.
import server/scenarios { CommandResult, run_command }
import ./helpers/booths { score_first_sample, taste }
import ./helpers/commands { ballot_scores_header, scores_header }
import ./helpers/machine { with_files, with_study }
import ./helpers/saved_files { key_file, study_file, with_ballot_study }

test "the scores have completed sessions only, with nothing from an earlier attempt"
    with scenarios {
  with_study("Oat Soy", () => {
    expect run_command("booth s Ann", input: "1\n").exit_code == 1
    expect run_command("booth s Bob", input: "2\n").exit_code == 1
    cy = score_first_sample("Cy", 3)
    expect run_command("scores s") == CommandResult { stdout: scores_header }

    di = taste("Di", "4 5")
    ann = taste("ANN", "8 9")
    expect run_command("scores s").stdout
      == scores_header
        + "Ann,2,1,1,{ann[0]},Oat,,8\nAnn,2,1,2,{ann[1]},Soy,Oat,9\n"
        + "Di,1,2,1,{di[0]},Soy,,4\nDi,1,2,2,{di[1]},Oat,Soy,5\n"
  })
}

test "a taster's ID can't add a column or a formula to the scores" with scenarios {
  with_study("Oat Soy", () => {
    _ = taste("'=1+1,x'", "1 2")
    expect run_command("scores s").stdout.lines()[1].starts_with(`"'=1+1,x",`)
  })
}

test "a question can't add a column or a formula to the scores" with scenarios {
  with_study("Oat Soy", () => {
    expect run_command(`ballot s =1+1 'Sweet, "dry"' '-10% sugar'`).exit_code == 0
    code = taste("Ann", "1 2 3 y 4 5 6 y")[0]
    rows = run_command("scores s").stdout.replace(code, "CODE")
    expect rows.lines()[1..4] == [
      `"Ann","1","1","1","CODE","Oat","","'=1+1","1"`,
      `Ann,1,1,1,CODE,Oat,,"Sweet, ""dry""",2`,
      `"Ann","1","1","1","CODE","Oat","","'-10% sugar","3"`,
    ]
  })
}

test "the report counts only completed sessions in its scores and its balance" with scenarios {
  with_study("Oat Soy Rice", () => {
    _ = taste("Ann", "9 5 1")
    _ = taste("Bob", "6 2 8")
    cy = score_first_sample("Cy", 1)
    expect run_command("booth s Di", input: "1\n1\n").exit_code == 1

    expect run_command("report s").stdout == """
      Tasters: 2 completed, 1 live, 1 abandoned

      Scores from 1 to 9, in completed sessions
      Product  Scores  Mean
      Oat           2  8.50
      Soy           2  5.50
      Rice          2  1.50

      Orders
      Order  Completed  Live  Abandoned  Short  Products
      1              1     0          0      0  Oat, Soy, Rice
      2              1     0          0      0  Soy, Rice, Oat
      3              0     1          0      1  Rice, Oat, Soy
      4              0     0          1      1  Rice, Soy, Oat
      5              0     0          0      1  Oat, Rice, Soy
      6              0     0          0      1  Soy, Oat, Rice

      Times served in each position
      Product  1  2  3
      Oat      1  0  1
      Soy      1  1  0
      Rice     0  1  1

      Times served straight after each product
      Product  after Oat  after Soy  after Rice
      Oat              -          0           1
      Soy              1          -           0
      Rice             0          2           -

      Imbalance that remains
      Table         Fewest  Most  Gap
      Positions          0     1    1
      Predecessors       0     2    2

      Evening out the orders takes 4 more completed sessions.

      Unfinished
      Taster  Order  Session
      Cy          3  live
      Di          4  abandoned

      """
  })
}

test "the report of a full round has no gaps, and lists nobody as unfinished" with scenarios {
  saved = study_file(products: 2, tasters: [
    `"ann":{"name":"Ann","order":0,"attempts":1,"session":0,"state":{"completed":[7,4]}}`,
    `"bob":{"name":"Bob","order":1,"attempts":2,"session":1,"state":{"completed":[9,8]}}`,
  ])
  with_files(saved, key_file(["Oat", "Soy"]), () => {
    report = """
      Tasters: 2 completed, 0 live, 0 abandoned

      Scores from 1 to 9, in completed sessions
      Product  Scores  Mean
      Oat           2  7.50
      Soy           2  6.50

      Orders
      Order  Completed  Live  Abandoned  Short  Products
      1              1     0          0      0  Oat, Soy
      2              1     0          0      0  Soy, Oat

      Times served in each position
      Product  1  2
      Oat      1  1
      Soy      1  1

      Times served straight after each product
      Product  after Oat  after Soy
      Oat              -          1
      Soy              1          -

      Imbalance that remains
      Table         Fewest  Most  Gap
      Positions          1     1    0
      Predecessors       1     1    0

      Balanced: every order has been completed equally often.

      """
    expect run_command("report s") == CommandResult { stdout: report }
  })
}

test "the report takes a live session whose booth is gone for an abandoned one" with scenarios {
  saved = study_file(products: 2, tasters: [
    `"ann":{"name":"Ann","order":0,"attempts":1,"session":0,"state":{"live":"2027-01-07T09:00:00Z"}}`,
  ])
  with_files(saved, key_file(["Oat", "Soy"]), () => {
    report = """
      Tasters: 0 completed, 0 live, 1 abandoned

      Scores from 1 to 9, in completed sessions
      Product  Scores  Mean
      Oat           0     -
      Soy           0     -

      Orders
      Order  Completed  Live  Abandoned  Short  Products
      1              0     0          1      0  Oat, Soy
      2              0     0          0      0  Soy, Oat

      Times served in each position
      Product  1  2
      Oat      0  0
      Soy      0  0

      Times served straight after each product
      Product  after Oat  after Soy
      Oat              -          0
      Soy              0          -

      Imbalance that remains
      Table         Fewest  Most  Gap
      Positions          0     0    0
      Predecessors       0     0    0

      Nobody has finished yet.

      Unfinished
      Taster  Order  Session
      Ann         1  abandoned

      """
    expect run_command("report s") == CommandResult { stdout: report }
  })
}

test "a ballot's results have a table of means for each question, and a row for each score"
    with scenarios {
  with_ballot_study(() => {
    expect run_command("scores s").stdout
      == ballot_scores_header
        + "Ann,1,1,1,131,Oat,,Aroma,20\nAnn,1,1,1,131,Oat,,Body,5\n"
        + "Ann,1,1,2,307,Soy,Oat,Aroma,11\nAnn,1,1,2,307,Soy,Oat,Body,1\n"
    expect run_command("report s").stdout.cut_text("Orders").0 == """
      Tasters: 1 completed, 0 live, 0 abandoned

      Aroma from 1 to 20, in completed sessions
      Product  Scores   Mean
      Oat           1  20.00
      Soy           1  11.00

      Body from 1 to 5, in completed sessions
      Product  Scores  Mean
      Oat           1  5.00
      Soy           1  1.00


      """
  })
}

test "a mean that's halfway between two hundredths goes up" with scenarios {
  with_study("Oat Soy", () => {
    for number in 0..40 {
      _ = taste("T{number}", if number < 3 { "2 2" } else { "1 1" })
    }

    expect run_command("report s").stdout.lines()[4] == "Oat          40  1.08"  // 43 / 40 = 1.075
  })
}

test "the report says when the study is balanced, and not before" with scenarios {
  with_study("Oat Soy", () => {
    empty = run_command("report s").stdout
    expect empty.contains("Oat           0     -\n")
      and empty.ends_with("\nNobody has finished yet.\n")
    _ = taste("Ann", "1 2")
    expect run_command("report s").stdout.ends_with(" takes 1 more completed session.\n")
    _ = taste("Bob", "1 2")
    expect run_command("report s").stdout
      .ends_with("\nBalanced: every order has been completed equally often.\n")
  })
}

// How `lineup` folds thin classes, and the folds that the rules may not ask for.
import server/scenarios { run_command, write_file }
import /samples { example_entries, example_quilts, example_ribbons, example_rules }
import ./main {
  commands, ending_of, intermediate, lineup_of, master, printed, refused, standings_rows,
  wider_rules, with_example, with_fold,
}

const open_piecing = "104 Open piecing"

fn with_open_piecing(rules: Str) -> Text {
  last = `"divisions": ["Professional"] }`
  added = `{ "name": "104 Open piecing", "skill": "piecing",`
    + ` "divisions": ["Beginner", "Intermediate", "Advanced", "Professional"] }`
  rules.replace(last, "{last}, {added}")
}

const four_more_quilts = """
  Q5,Rose,,2027,Flo Diaz,,Flo Diaz,
  Q6,Tulip,,2026,Flo Diaz,,Flo Diaz,
  Q7,Wren,,2027,Ann Lee,,,
  Q8,Fan,,2025,Ann Lee,,,
  """

// Intermediate piecing folds into Master piecing.
fn with_folding_example(scene: fn()) {
  with_example(() => {
    write_file("fair/rules.json", with_fold(wider_rules(), intermediate, master))
    write_file("fair/quilts.csv", example_quilts + four_more_quilts)
    write_file("fair/entries.csv", "quilt,class\nQ5,{master}\nQ4,{intermediate}\nQ6,{master}\n")
    scene()
  })
}

fn expect_fold_refused(rules: Str, into: Str, why: Str) {
  write_file("fair/rules.json", with_fold(rules, intermediate, into))
  for command in commands {
    expect run_command("fair {command}")
      == refused(1, "rules.json: the class {intermediate} folds into {into}, which {why}")
  }
}

test "a fold into no other class of the skill, or into one that folds, stops every command"
    with scenarios {
  with_folding_example(() => {
    for into in [
      "105 Group piecing",
      "103 master piecing",
      intermediate,
      "202 Amateur stitching",
      "",
    ] {
      expect_fold_refused(wider_rules(), into, "isn't another class in the same skill")
    }

    chained = with_fold(with_open_piecing(wider_rules()), master, open_piecing)
    expect_fold_refused(chained, master, "has a fold_into too")
  })
}

test "a fold into a class that its quilts may not enter stops every command" with scenarios {
  with_folding_example(() => {
    into = each("101 Beginner piecing", master)
    expect_fold_refused(example_rules, into, "isn't open to Intermediate")
  })
}

test "a fold_into changes no other command's answer" with scenarios {
  with_folding_example(() => {
    others = commands.filter(command => command != "lineup")
    answers = others.map(command => run_command("fair {command}"))
    expect answers.all(answer => answer.exit_code == 0)

    write_file("fair/rules.json", wider_rules())
    expect others.map(command => run_command("fair {command}")) == answers
  })
}

test "two thin classes make one contest, and its forecast comes true" with scenarios {
  with_folding_example(() => {
    expect run_command("fair lineup") == printed("""
      101 Beginner piecing: 0 entrants
      102 Intermediate piecing: 0 entrants
      103 Master piecing: 3 entrants
        Q5, Rose
          If it wins: Nobody moves up. The quilt has 2 wins left.
        Q4, Two Sisters
          If it wins: Ann Lee moves up from Intermediate to Advanced. Bea Cho moves up from Beginner to Intermediate. The quilt has 1 win left.
        Q6, Tulip
          If it wins: Nobody moves up. The quilt has 2 wins left.
      201 Beginner stitching: 0 entrants
      202 Amateur stitching: 0 entrants
      203 Professional stitching: 0 entrants

      Folded Q4 from 102 Intermediate piecing into 103 Master piecing.
      3 placed, 0 of them moved, 0 turned away.
      """)

    write_file("fair/ribbons.csv", example_ribbons + "2027,State Fair,{master},piecing,3,1,Q4\n")
    rows = standings_rows()
    expect rows.has("Ann Lee piecing Advanced 4 0 -")
    expect rows.has("Bea Cho piecing Intermediate 2 0 2 wins")
  })
}

test "a class with just enough entrants stays" with scenarios {
  with_folding_example(() => {
    rows = [
      "Q4,102 Intermediate piecing",
      "Q7,102 Intermediate piecing",
      "Q8,102 Intermediate piecing",
      "Q5,103 Master piecing",
    ]
    report = lineup_of(rows, four_more_quilts)
    expect report.lines().has("102 Intermediate piecing: 3 entrants")
    expect report.lines().has("103 Master piecing: 1 entrant, thin")
    expect ending_of(report) == "4 placed, 0 of them moved, 0 turned away."
  })
}

test "four forms leave a class thin, and it's still thin once it's folded" with scenarios {
  with_folding_example(() => {
    rows = [
      "Q7,102 Intermediate piecing",
      "Q3,102 Intermediate piecing",
      "Q4,102 Intermediate piecing",
      "Q4,103 Master piecing",
      "Q1,102 Intermediate piecing",
    ]
    report = lineup_of(rows, four_more_quilts)
    expect report.starts_with("""
      101 Beginner piecing: 1 entrant, thin
        Q3, Log Cabin
          If it wins: Nobody moves up. The quilt has 1 win left.
      102 Intermediate piecing: 0 entrants
      103 Master piecing: 2 entrants, thin
        Q7, Wren
          If it wins: Nobody moves up. The quilt has 2 wins left.
        Q4, Two Sisters
          If it wins: Nobody moves up. The quilt has 1 win left.

      """)
    expect ending_of(report) == """
      Line 3: moved Q3 from 102 Intermediate piecing to 101 Beginner piecing: it enters as Beginner, the division of Cy Ortiz.
      Line 5: turned away: Q4 is already in 102 Intermediate piecing.
      Line 6: turned away: Q1 is retired for its wins.
      Folded Q7 from 102 Intermediate piecing into 103 Master piecing.
      Folded Q4 from 102 Intermediate piecing into 103 Master piecing.
      3 placed, 1 of them moved, 2 turned away.
      """
  })
}

test "two classes fold into one" with scenarios {
  with_folding_example(() => {
    rules = with_fold(with_open_piecing(wider_rules()), intermediate, open_piecing)
    write_file("fair/rules.json", with_fold(rules, master, open_piecing))
    rows = ["Q5,103 Master piecing", "Q4,102 Intermediate piecing", "Q3,104 Open piecing"]
    expect lineup_of(rows, four_more_quilts) == """
      101 Beginner piecing: 0 entrants
      102 Intermediate piecing: 0 entrants
      103 Master piecing: 0 entrants
      201 Beginner stitching: 0 entrants
      202 Amateur stitching: 0 entrants
      203 Professional stitching: 0 entrants
      104 Open piecing: 3 entrants
        Q5, Rose
          If it wins: Nobody moves up. The quilt has 2 wins left.
        Q4, Two Sisters
          If it wins: Ann Lee moves up from Intermediate to Advanced. Bea Cho moves up from Beginner to Intermediate. The quilt has 1 win left.
        Q3, Log Cabin
          If it wins: Nobody moves up. The quilt has 1 win left.

      Folded Q5 from 103 Master piecing into 104 Open piecing.
      Folded Q4 from 102 Intermediate piecing into 104 Open piecing.
      3 placed, 0 of them moved, 0 turned away.

      """
  })
}

test "a row that fits a class and the one that it folds into is moved, and then folded"
    with scenarios {
  with_folding_example(() => {
    report = lineup_of(example_entries.lines()[1..])
    expect report.contains(
      "102 Intermediate piecing: 0 entrants\n103 Master piecing: 1 entrant, thin\n  Q4, Two Sisters\n"
    )
    expect ending_of(report) == """
      Line 3: moved Q4 from 101 Beginner piecing to 102 Intermediate piecing: it enters as Intermediate, the division of Ann Lee.
      Line 4: turned away: Q1 is retired for its wins.
      Folded Q4 from 102 Intermediate piecing into 103 Master piecing.
      3 placed, 1 of them moved, 1 turned away.
      """
  })
}

test "a row that fits a third class too has to choose among all of them" with scenarios {
  with_folding_example(() => {
    last = `"divisions": ["Professional"] }`
    group = `{ "name": "104 Group piecing", "skill": "piecing", "divisions": ["Intermediate"] }`
    rules = with_fold(wider_rules(), intermediate, master).replace(last, "{last}, {group}")
    write_file("fair/rules.json", rules)
    expect ending_of(lineup_of(example_entries.lines()[1..])) == """
      Line 3: turned away: Q4 has to choose among 102 Intermediate piecing; 103 Master piecing; 104 Group piecing.
      Line 4: turned away: Q1 is retired for its wins.
      2 placed, 0 of them moved, 2 turned away.
      """
  })
}

test "a row that's moved in can save a class from being folded" with scenarios {
  with_folding_example(() => {
    rows = ["Q4,101 Beginner piecing", "Q7,102 Intermediate piecing", "Q8,102 Intermediate piecing"]
    report = lineup_of(rows, "Q7,Wren,,2027,Ann Lee,,,\nQ8,Fan,,2025,Ann Lee,,,\n")
    expect report.lines().has("102 Intermediate piecing: 3 entrants")
    expect report.lines().has("103 Master piecing: 0 entrants")
    expect ending_of(report) == """
      Line 2: moved Q4 from 101 Beginner piecing to 102 Intermediate piecing: it enters as Intermediate, the division of Ann Lee.
      3 placed, 1 of them moved, 0 turned away.
      """
  })
}

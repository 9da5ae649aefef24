// How `lineup` places, moves and turns away the rows of entries.csv.
import server/scenarios { run_command, write_file }
import /samples { example_entries, example_ribbons, example_rules }
import ./main { commands, ending_of, lineup_of, printed, refused, standings_rows, with_example }

test "lineup lists each class's entrants, and then the rows that it moved or turned away"
    with scenarios {
  with_example(() => {
    write_file("fair/entries.csv", example_entries)
    expect run_command("fair lineup") == printed("""
      101 Beginner piecing: 1 entrant, thin
        Q3, Log Cabin
          If it wins: Nobody moves up. The quilt has 1 win left.
      102 Intermediate piecing: 1 entrant, thin
        Q4, Two Sisters
          If it wins: Nobody moves up. The quilt has 1 win left.
      103 Master piecing: 0 entrants
      201 Beginner stitching: 1 entrant, thin
        Q4, Two Sisters
          If it wins: Nobody moves up. The quilt has 1 win left.
      202 Amateur stitching: 0 entrants
      203 Professional stitching: 0 entrants

      Line 3: moved Q4 from 101 Beginner piecing to 102 Intermediate piecing: it enters as Intermediate, the division of Ann Lee.
      Line 4: turned away: Q1 is retired for its wins.
      3 placed, 1 of them moved, 1 turned away.
      """)
  })
}

test "a list with no rows leaves every class empty" with scenarios {
  with_example(() => {
    expect lineup_of([]) == """
      101 Beginner piecing: 0 entrants
      102 Intermediate piecing: 0 entrants
      103 Master piecing: 0 entrants
      201 Beginner stitching: 0 entrants
      202 Amateur stitching: 0 entrants
      203 Professional stitching: 0 entrants

      0 placed, 0 of them moved, 0 turned away.

      """
  })
}

const rose_and_tulip = "Q5,Rose,,2027,Anne Lee,,,\nQ6,Tulip,,2026,Bea Cho,Bea Cho,,\n"

test "five forms may leave a class thin" with scenarios {
  with_example(() => {
    rows = ["Q3", "Q6", "Tulip", "Q4", "Q2"].map(quilt => "{quilt},101 Beginner piecing")
    report = lineup_of(rows.map(row => row[..]), rose_and_tulip)
    expect report.starts_with("101 Beginner piecing: 2 entrants, thin\n")
    expect report.contains(
      "Q6, Tulip\n    If it wins: Nobody moves up. The quilt has 2 wins left.\n"
    )
    expect ending_of(report) == """
      Line 4: turned away: Q6 is already in 101 Beginner piecing.
      Line 5: moved Q4 from 101 Beginner piecing to 102 Intermediate piecing: it enters as Intermediate, the division of Ann Lee.
      Line 6: turned away: Q2 is retired for its age.
      3 placed, 1 of them moved, 2 turned away.
      """
  })
}

test "a quilt that's moved in makes a class contested, and its forecast comes true" with scenarios {
  with_example(() => {
    rows = ["Q3,101 Beginner piecing", "Q5,101 Beginner piecing", "Q6,102 Intermediate piecing"]
    expect lineup_of(rows, rose_and_tulip) == """
      101 Beginner piecing: 3 entrants
        Q3, Log Cabin
          If it wins: Nobody moves up. The quilt has 1 win left.
        Q5, Rose
          Check that Anne Lee is new: no other quilt lists that name.
          If it wins: Nobody moves up. The quilt has 2 wins left.
        Q6, Tulip
          If it wins: Bea Cho moves up from Beginner to Intermediate. The quilt has 2 wins left.
      102 Intermediate piecing: 0 entrants
      103 Master piecing: 0 entrants
      201 Beginner stitching: 0 entrants
      202 Amateur stitching: 0 entrants
      203 Professional stitching: 0 entrants

      Line 4: moved Q6 from 102 Intermediate piecing to 101 Beginner piecing: it enters as Beginner, the division of Bea Cho.
      3 placed, 1 of them moved, 0 turned away.

      """

    write_file(
      "fair/ribbons.csv",
      example_ribbons + "2027,State Fair,101 Beginner piecing,piecing,3,1,Q6\n",
    )
    expect standings_rows().has("Bea Cho piecing Intermediate 2 0 2 wins")
  })
}

test "one maker's three quilts make a contest, with no warning" with scenarios {
  with_example(() => {
    report = lineup_of(
      ["Q5,101 Beginner piecing", "Q6,101 Beginner piecing", "Q7,101 Beginner piecing"],
      "Q5,Rose,,2027,Bea Cho,,,\nQ6,Wren,,2026,Bea Cho,,,\nQ7,Fan,,2025,Bea Cho,,,\n",
    )
    expect report.starts_with("""
      101 Beginner piecing: 3 entrants
        Q5, Rose
          If it wins: Bea Cho moves up from Beginner to Intermediate. The quilt has 2 wins left.
        Q6, Wren
          If it wins: Bea Cho moves up from Beginner to Intermediate. The quilt has 2 wins left.
        Q7, Fan
          If it wins: Bea Cho moves up from Beginner to Intermediate. The quilt has 2 wins left.
      102 Intermediate piecing: 0 entrants
      """)
    expect not report.contains("Check that")
  })
}

test "a row that can't be placed doesn't stop the rest, and an empty one is ignored"
    with scenarios {
  with_example(() => {
    rows = [
      "Log Cabin,101 Beginner piecing",
      "Q9,Best of Show",
      ",",
      "Q1,Best of Show",
      "Q5,201 Beginner stitching",
      "Q3,",
      "Q3,203 Professional stitching",
    ]
    report = lineup_of(rows, rose_and_tulip)
    expect report.contains("203 Professional stitching: 1 entrant, thin\n  Q3, Log Cabin\n")
    expect report.count(": 0 entrants\n") == 5
    expect ending_of(report) == """
      Line 2: turned away: several quilts have been called Log Cabin, so give an id: Q2, Q3.
      Line 3: turned away: no quilt has the id or name Q9.
      Line 5: turned away: no class is called Best of Show.
      Line 6: turned away: nobody is listed for the stitching of Q5.
      Line 7: turned away: the quilt or class is blank.
      1 placed, 0 of them moved, 5 turned away.
      """
  })
}

test "a quilt with several open classes has to choose, and one with none is turned away"
    with scenarios {
  with_example(() => {
    write_file(
      "fair/rules.json",
      example_rules.replace(
        `"203 Professional stitching", "skill": "stitching", "divisions": ["Professional"]`,
        `"104 Open piecing", "skill": "piecing", "divisions": ["Beginner", "Intermediate"]`,
      ),
    )
    report = lineup_of([
      "Q4,101 Beginner piecing",
      "Q4,104 Open piecing",
      "Q4,102 Intermediate piecing",
      "Q3,201 Beginner stitching",
    ])
    expect report.ends_with("""
      104 Open piecing: 1 entrant, thin
        Q4, Two Sisters
          If it wins: Nobody moves up. The quilt has 1 win left.

      Line 2: turned away: Q4 has to choose among 102 Intermediate piecing; 104 Open piecing.
      Line 4: turned away: Q4 is already in 104 Open piecing.
      Line 5: turned away: no stitching class is open to Q3.
      1 placed, 0 of them moved, 3 turned away.

      """)
  })
}

test "a missing or malformed list of entries stops lineup alone" with scenarios {
  with_example(() => {
    others = commands.filter(command => command != "lineup")
    answers = others.map(command => run_command("fair {command}"))
    expect answers.all(answer => answer.exit_code == 0)
    expect run_command("fair lineup") == refused(2, `"fair/entries.csv": no such file or folder`)

    write_file("fair/entries.csv", "quilt,division\n")
    expect run_command("fair lineup")
      == refused(1, "entries.csv: line 1: no column is called class")
    expect others.map(command => run_command("fair {command}")) == answers
  })
}

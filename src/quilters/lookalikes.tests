// Each command's warnings that one quilt may be another.
import server/scenarios { run_command, write_file }
import /samples { example_quilts }
import ./main { lineup_of, printed, with_example }

fn warnings_of(command: Str) -> List<Text> {
  result = run_command("fair {command}")
  expect result.exit_code == 0
  result.stdout.lines().filter(line => line.starts_with("Check that")).map(line => copy line)
}

test "quilts warns, below its table, of each quilt that may be another" with scenarios {
  with_example(() => {
    write_file(
      "fair/quilts.csv",
      example_quilts + """
        Q5,Fresh Start,Prairie Dawn,2023,Ann Lee,Ann Lee,,
        Q6,log cabin,,2026,Bea Cho; Cy Ortiz,,,
        Q7,Tulip,,2026,Ann Lee; Bea Cho,,,
        """,
    )
    expect run_command("fair quilts") == printed("""
      Id  Quilt                                 Finished  Wins  Eligibility
      Q1  Prairie Dawn (formerly Harvest Star)      2023     3  retired for its wins
      Q2  Log Cabin                                 2020     2  retired for its age
      Q3  Log Cabin                                 2025     1  2 wins left, through 2030
      Q4  Two Sisters                               2026     1  2 wins left, through 2031
      Q5  Fresh Start (formerly Prairie Dawn)       2023     0  3 wins left, through 2028
      Q6  log cabin                                 2026     0  3 wins left, through 2031
      Q7  Tulip                                     2026     0  3 wins left, through 2031

      Check that Q3 isn't Q6, log cabin: 3 wins left, through 2031.
      Check that Q5 isn't Q1, Prairie Dawn (formerly Harvest Star): retired for its wins.
      Check that Q6 isn't Q2, Log Cabin: retired for its age.
      """)
    expect warnings_of("entry Q6") == [
      "Check that it isn't Q2, Log Cabin: retired for its age.",
      "Check that it isn't Q3, Log Cabin: 2 wins left, through 2030.",
    ]
  })
}

test "new-entry warns of a retired quilt that comes back under a new name, or its id"
    with scenarios {
  with_example(() => {
    quilt = each("'Fresh Start' --finished 2023", "Q1 --finished 2027")
    result = run_command("fair new-entry {quilt} --pieced-by 'Ann Lee'")
    expect result.stdout.lines()[2]
      == "Check that it isn't Q1, Prairie Dawn (formerly Harvest Star): retired for its wins."
  })
}

test "new-entry warns of a quilt with the same makers in its own year alone" with scenarios {
  with_example(() => {
    command = "new-entry Rose --pieced-by 'Cy Ortiz' --stitched-by 'Dot Meyer' --finished"
    expect warnings_of("{command} {each(2024, 2026)}").is_empty()
    expect warnings_of("{command} 2025")
      == ["Check that it isn't Q3, Log Cabin: 2 wins left, through 2030."]
  })
}

test "lineup warns of a retired quilt's return, and still places it" with scenarios {
  with_example(() => {
    report = lineup_of(
      ["Q5,102 Intermediate piecing", "Q4,201 Beginner stitching", "Q6,203 Professional stitching"],
      "Q5,Fresh Start,,2023,Ann Lee,Ann Lee,,\nQ6,Wren,,2027,Eve Ray,Bea Cho,,Bea Cho\n",
    )
    expect report == """
      101 Beginner piecing: 0 entrants
      102 Intermediate piecing: 1 entrant, thin
        Q5, Fresh Start
          Check that it isn't Q1, Prairie Dawn (formerly Harvest Star): retired for its wins.
          If it wins: Nobody moves up. The quilt has 2 wins left.
      103 Master piecing: 0 entrants
      201 Beginner stitching: 0 entrants
      202 Amateur stitching: 0 entrants
      203 Professional stitching: 2 entrants, thin
        Q4, Two Sisters
          If it wins: Nobody moves up. The quilt has 1 win left.
        Q6, Wren
          If it wins: Nobody moves up. The quilt has 2 wins left.

      Line 3: moved Q4 from 201 Beginner stitching to 203 Professional stitching: it enters as Professional, the division of Bea Cho.
      3 placed, 1 of them moved, 0 turned away.

      """
  })
}

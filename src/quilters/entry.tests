// What `entry` and `new-entry` say about one quilt.
import server/scenarios { run_command, write_file }
import /samples { example_quilts }
import ./main { printed, refused, with_example }

test "entry gives a shared quilt's classes, and what a win would change" with scenarios {
  with_example(() => {
    expect run_command("fair entry 'two sisters'") == printed("""
      Two Sisters
      Finished in 2026, with 1 win so far: 2 wins left, through 2031.

      In piecing it enters as Intermediate, the division of Ann Lee.
        Open: 102 Intermediate piecing
        One more win, in a class of 3 or more:
          Ann Lee moves up from Intermediate to Advanced.
          Bea Cho moves up from Beginner to Intermediate.
          The quilt has 1 win left.
        One more win, in a smaller class:
          Nobody moves up.
          The quilt has 1 win left.

      In stitching it enters as Beginner, the division of Bea Cho.
        Open: 201 Beginner stitching
        One more win, in a class of 3 or more:
          Nobody moves up.
          The quilt has 1 win left.
        One more win, in a smaller class:
          Nobody moves up.
          The quilt has 1 win left.
      """)
  })
}

test "entry finds a retired quilt under each of its names, and doesn't guess" with scenarios {
  with_example(() => {
    for name in ["Q1", "Harvest Star", "Prairie Dawn"] {
      expect run_command("fair entry '{name}'") == printed("""
        Prairie Dawn (formerly Harvest Star)
        Finished in 2023, with 3 wins so far: retired for its wins.
        No class is open to it.
        """)
    }

    expect run_command("fair entry 'Log Cabin'")
      == refused(1, "several quilts have been called Log Cabin, so give an id: Q2, Q3")
    expect run_command("fair entry Rose") == refused(1, "no quilt has the id or name Rose")
  })
}

test "a semicolon always separates former names" with scenarios {
  with_example(() => {
    write_file("fair/quilts.csv", example_quilts + "Q5,Rose,Stars; Stripes,2026,Eve Ray,,,\n")
    expect run_command("fair entry Stripes").stdout.starts_with("Rose (formerly Stars; Stripes)\n")
    expect run_command("fair entry 'Stars; Stripes'")
      == refused(1, "no quilt has the id or name Stars; Stripes")
  })
}

test "new-entry counts the makers' records, and paid work on the quilt itself" with scenarios {
  with_example(() => {
    result = run_command(
      "fair new-entry Rose --finished 2027"
        + " --pieced-by 'Eve Park; ann lee' --stitched-by 'Eve Park' --paid-stitcher 'Flo Diaz'"
    )
    expect result.exit_code == 0
    expect result.stdout.lines().filter(line => line.starts_with("In ") or line.contains("Open:"))
      == [
        "In piecing it enters as Intermediate, the division of ann lee.",
        "  Open: 102 Intermediate piecing",
        "In stitching it enters as Professional, the division of Flo Diaz.",
        "  Open: 203 Professional stitching",
      ]

    expect run_command("fair new-entry Top --finished 2027 --paid-piecer 'Eve Park'").stdout
      .contains("  Open: 103 Master piecing\n")
  })
}

test "each of new-entry's options gives its own skill, paid or not" with scenarios {
  with_example(() => {
    (option, heading) = each(
      ("--pieced-by", "In piecing it enters as Beginner"),
      ("--stitched-by", "In stitching it enters as Beginner"),
      ("--paid-piecer", "In piecing it enters as Professional"),
      ("--paid-stitcher", "In stitching it enters as Professional"),
    )
    result = run_command("fair new-entry Rose --finished 2022 {option} Eve {option} 'Flo; Gus'")
    expect result.stdout.lines().filter(line => line.starts_with("In "))
      == ["{heading}, the division of Eve and Flo and Gus."]
  })
}

test "new-entry offers nothing to a quilt that's already too old" with scenarios {
  with_example(() => {
    expect run_command("fair new-entry Rose --finished 2021 --pieced-by Eve") == printed("""
      Rose
      Finished in 2021, with 0 wins so far: retired for its age.
      No class is open to it.
      """)
  })
}

test "new-entry refuses a quilt that can't be new" with scenarios {
  with_example(() => {
    expect run_command("fair new-entry Rose --finished 2028 --pieced-by Ann")
      == refused(1, "2028 is after the year in the rules")
    expect run_command("fair new-entry Rose --finished 2027")
      == refused(1, "a quilt needs at least one maker")
    expect run_command("fair new-entry Rose --finished 2027 --pieced-by 'Ann Lee\tEve'")
      == refused(1, "put a semicolon between Ann Lee and Eve, or a space if they're one name")
    expect run_command("fair new-entry ' ' --finished 2027 --pieced-by Ann").exit_code == 2
  })
}

test "a new quilt may be called 1776 though another has that number" with scenarios {
  with_example(() => {
    write_file("fair/quilts.csv", example_quilts + "1776,Rose,,2010,Gus,,,\n")
    result = run_command("fair new-entry 1776 --finished 2027 --pieced-by Eve")
    expect result.stderr == "" and result.stdout.contains("  Open: 101 Beginner piecing\n")
  })
}

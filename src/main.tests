// These tests run the real main on a simulated machine.
import server/scenarios { CommandResult, run_command, write_file }
import ./samples { example_quilts, example_ribbons, example_rules }

fn with_example(scene: fn()) {
  files: List<(Str, [u8])> = [
    ("fair/rules.json", example_rules),
    ("fair/quilts.csv", example_quilts),
    ("fair/ribbons.csv", example_ribbons),
  ]
  scenarios.run(main, autostart: false, files: files, scene)
}

fn printed(lines: Str) -> CommandResult { CommandResult { stdout: "{lines}\n" } }

fn refused(exit_code: u8, message: Str) -> CommandResult {
  CommandResult { exit_code, stderr: "quilters: {message}\n" }
}

test "standings gives each quilter's division in each skill" with scenarios {
  with_example(() => {
    expect run_command("fair standings") == printed("""
      Quilter    Skill      Division                  Wins  Thin wins  Moves up in
      Ann Lee    piecing    Intermediate                 3          0  1 win
      Ann Lee    stitching  Beginner                     0          0  2 wins
      Bea Cho    piecing    Beginner                     1          0  1 win
      Bea Cho    stitching  Beginner                     0          2  2 wins
      Cy Ortiz   piecing    Beginner                     0          0  2 wins
      Cy Ortiz   stitching  Beginner                     0          0  2 wins
      Dot Meyer  piecing    Beginner                     0          0  2 wins
      Dot Meyer  stitching  Professional (paid work)     1          0  -
      """)
  })
}

test "quilts gives each quilt's remaining eligibility" with scenarios {
  with_example(() => {
    expect run_command("fair quilts") == printed("""
      Id  Quilt                                 Finished  Wins  Eligibility
      Q1  Prairie Dawn (formerly Harvest Star)      2023     3  retired for its wins
      Q2  Log Cabin                                 2020     2  retired for its age
      Q3  Log Cabin                                 2025     1  2 wins left, through 2030
      Q4  Two Sisters                               2026     1  2 wins left, through 2031
      """)
  })
}

test "a bad record exits with 1, and a missing file or wrong command with 2" with scenarios {
  with_example(() => {
    expect run_command("nowhere quilts")
      == refused(2, `"nowhere/rules.json": no such file or folder`)
    expect run_command("fair prizes").exit_code == 2

    write_file("fair/ribbons.csv", example_ribbons + "2072,State Fair,Open,piecing,5,1,Q4\n")
    expect run_command("fair standings")
      == refused(1, "ribbons.csv: line 10: 2072 is after the year in the rules")
  })
}

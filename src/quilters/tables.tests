// The tables that `standings` and `quilts` print, and the rules that decide them.
import server/scenarios { run_command, write_file }
import /samples { example_quilts, example_rules }
import ./main { commands, printed, refused, standings_rows, with_example }

test "standings gives each quilter's division in each skill" with scenarios {
  with_example(() => {
    expect run_command("fair standings") == printed("""
      Quilter    Skill      Division                  Wins  Thin wins  Moves up in
      Ann Lee    piecing    Intermediate                 3          0  1 win
      Ann Lee    stitching  Beginner                     0          0  2 wins
      Bea Cho    piecing    Beginner                     1          0  1 win
      Bea Cho    stitching  Beginner                     0          2  2 wins
      Cy Ortiz   piecing    Beginner                     0          0  2 wins
      Cy Ortiz   stitching  Beginner                     0          0  2 wins
      Dot Meyer  piecing    Beginner                     0          0  2 wins
      Dot Meyer  stitching  Professional (paid work)     1          0  -
      """)
  })
}

test "standings is in order of name as it's printed, spaces and all" with scenarios {
  with_example(() => {
    write_file("fair/quilts.csv", example_quilts + "Q5,Rose,,2026,J.A. Lee; j. Smith; J. Day,,,\n")
    rows = standings_rows().filter(row => row.contains(".") and row.contains(" piecing "))
    expect rows.map(row => copy row.cut_text(" piecing").0) == ["J. Day", "j. Smith", "J.A. Lee"]
  })
}

test "quilts gives each quilt's remaining eligibility" with scenarios {
  with_example(() => {
    expect run_command("fair quilts") == printed("""
      Id  Quilt                                 Finished  Wins  Eligibility
      Q1  Prairie Dawn (formerly Harvest Star)      2023     3  retired for its wins
      Q2  Log Cabin                                 2020     2  retired for its age
      Q3  Log Cabin                                 2025     1  2 wins left, through 2030
      Q4  Two Sisters                               2026     1  2 wins left, through 2031
      """)
  })
}

test "this year's rules judge all past ribbons again" with scenarios {
  with_example(() => {
    write_file("fair/rules.json", example_rules.replace(`"min_entrants": 3`, `"min_entrants": 2`))
    expect standings_rows().has("Bea Cho stitching Intermediate 2 0 2 wins")

    stricter = example_rules
      .replace(`"min_entrants": 3`, `"min_entrants": 7`)
      .replace(`"thin_wins_retire": true`, `"thin_wins_retire": false`)
    write_file("fair/rules.json", stricter)
    expect run_command("fair quilts").stdout.lines()[1]
      == "Q1  Prairie Dawn (formerly Harvest Star)      2023     2  1 win left, through 2028"
  })
}

const professional = `{ "name": "Professional", "paid_work": true }`

fn add_top_division(division: Str) {
  write_file("fair/rules.json", example_rules.replace(professional, "{professional}, {division}"))
}

test "rules in which nobody could be Professional stop every command" with scenarios {
  with_example(() => {
    add_top_division(
      each(
        `{ "name": "Master", "wins": 8, "paid_work": true }`,
        `{ "name": "Master", "paid_work": true }`,
      )
    )
    for command in commands {
      expect run_command("fair {command}") == refused(
        1,
        "rules.json: nobody could be in Professional, since it's for paid work alone,"
          + " and Master is above it and takes paid work too",
      )
    }
  })
}

test "a division for paid work alone may be below one for wins, or above one for either"
    with scenarios {
  with_example(() => {
    add_top_division(`{ "name": "Master", "wins": 8 }`)
    expect standings_rows().has("Dot Meyer stitching Professional (paid work) 1 0 7 wins")

    write_file(
      "fair/rules.json",
      example_rules.replace(`"wins": 4`, `"wins": 4, "paid_work": true`),
    )
    expect standings_rows().has("Dot Meyer stitching Professional (paid work) 1 0 -")
  })
}

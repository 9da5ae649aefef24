// Which spellings the commands take for one name.
import server/scenarios { run_command, write_file }
import /samples { example_quilts, example_ribbons, example_rules }
import ./main { ending_of, lineup_of, master, refused, standings_rows, with_example }

// Returns the classes that are offered to `typed`, if Ann Lee is on record as `recorded`.
fn classes_offered(recorded: Str, typed: Str) -> List<Text> {
  write_file("fair/quilts.csv", example_quilts.replace("Ann Lee", recorded))
  result = run_command("fair new-entry Rose --finished 2027 --pieced-by \"{typed}\"")
  result.stdout.lines().filter_map(line => copy try line.strip_prefix("  Open: "))
}

test "a space beside a mark, or the capital of a dotless ı, makes no new beginner" with scenarios {
  with_example(() => {
    (recorded, typed) = each(
      ("A. B. Lee", "A.B. Lee"),
      ("Ann Lee-Day", "Ann Lee - Day"),
      ("Ann O'Lee", "Ann O’ Lee"),
      ("Ayşe Yıldız", "AYŞE YILDIZ"),
    )
    expect classes_offered(recorded, typed) == ["102 Intermediate piecing"]
  })
}

test "a space between words, a mark and the dot of an İ still count" with scenarios {
  with_example(() => {
    (recorded, typed) =
      each(("Ann De Vries", "Ann DeVries"), ("A. B. Lee", "A B Lee"), ("İpek Lee", "Ipek Lee"))
    expect classes_offered(recorded, typed) == ["101 Beginner piecing"]
  })
}

test "ids, quilts' names, fairs and classes match as makers' names do" with scenarios {
  with_example(() => {
    write_file("fair/rules.json", example_rules.replace("101 Beginner", "101 - Beginner"))
    quilts = "Q-5,Kırk St. Rose,,2026,Eve,,,\n"
    expect ending_of(lineup_of(["q - 5,101-beginner piecing", "KIRK ST.ROSE,{master}"], quilts))
      == "Line 3: turned away: Q-5 is already in 101 - Beginner piecing.\n"
        + "1 placed, 0 of them moved, 1 turned away."

    ribbons = "2026,St. Paul,A-1,piecing,8,1,Q-5\n2026,St.Paul,A - 1,piecing,8,1,Q -5\n"
    write_file("fair/ribbons.csv", example_ribbons + ribbons)
    expect run_command("fair quilts")
      == refused(1, "ribbons.csv: line 11: this quilt already has a ribbon in this class")
  })
}

test "two quilts can't have ids that match" with scenarios {
  with_example(() => {
    quilts = "Q-5,Rose,,2026,Eve Ray,,,\nQ - 5,Wren,,2026,Eve Ray,,,\n"
    write_file("fair/quilts.csv", example_quilts + quilts)
    expect run_command("fair quilts")
      == refused(1, "quilts.csv: line 7: a quilt with the id Q - 5 is already on record")
  })
}

test "a ribbon counts twice if its fair is spelled two ways" with scenarios {
  with_example(() => {
    again = "2021,Iowa State Fair,Beginner piecing,piecing,9,1,Q2\n"
    write_file("fair/ribbons.csv", example_ribbons + again)
    expect standings_rows().has("Bea Cho piecing Intermediate 2 0 2 wins")
  })
}

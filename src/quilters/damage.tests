// Files that ditto marks, zero bytes or another encoding have spoiled.
import server/scenarios { CommandResult, run_command, write_file }
import /samples { example_entries, example_quilts, example_ribbons }
import ./main { refused, with_example }

fn ditto_at(file: Str, line: Int) -> CommandResult {
  refused(
    1,
    "{file}: line {line}: a quotation mark joins this row to the next line."
      + " It may be a ditto mark, so write out what it stands for",
  )
}

fn zero_at(file: Str, line: Int) -> CommandResult {
  refused(1, "{file}: line {line}: this row has a zero byte, so the file may be damaged")
}

// The example's ribbons with a column of notes, which are on Q1's last two wins.
fn ribbons_with_notes(note: Str, ending: Str) -> Text {
  notes = ["notes", "", "", "checked", note, note, "", "", ""]
  List.filled_by(notes.size, at => "{example_ribbons.lines()[at]},{notes[at]}{ending}").join("")
}

test "ditto marks for notes don't give a retired quilt a win back" with scenarios {
  with_example(() => {
    write_file("fair/ribbons.csv", ribbons_with_notes(`"`, each("\n", "\r\n")))
    expect run_command("fair quilts") == ditto_at("ribbons.csv", 5)
  })
}

test "a note may span lines, or be a ditto mark as a spreadsheet saves it" with scenarios {
  with_example(() => {
    standings = run_command("fair standings")
    ending = each("\n", "\r\n")
    note = each("\"checked,{ending}twice\"", `""""`)
    write_file("fair/ribbons.csv", ribbons_with_notes(note, ending))
    expect standings.exit_code == 0 and run_command("fair standings") == standings
  })
}

test "ditto marks for a fair, a quilt's name or a class are refused" with scenarios {
  with_example(() => {
    write_file("fair/entries.csv", example_entries + "Q4,\"\nQ2,\"\n")
    expect run_command("fair lineup") == ditto_at("entries.csv", 6)

    write_file(
      "fair/ribbons.csv",
      example_ribbons + """
        2026,State Fair,Beginner piecing,piecing,8,2,Q3
        2026,",Intermediate piecing,piecing,8,1,Q4
        2026,",Professional stitching,stitching,6,2,Q3
        """,
    )
    expect run_command("fair standings") == ditto_at("ribbons.csv", 11)

    write_file("fair/ribbons.csv", example_ribbons)
    write_file(
      "fair/quilts.csv",
      example_quilts + "Q5,\",,2026,Flo Diaz,,Flo Diaz,\nQ6,\",,2026,Eve Ray,,,\n",
    )
    expect run_command("fair quilts") == ditto_at("quilts.csv", 6)
  })
}

fn zeroed(file: Str, from: Int, count: Int) -> List<u8> {
  var bytes = copy file.bytes
  for at in from..from + count { bytes[at] = 0 }
  bytes
}

test "zero bytes inside a cell, or after the last one, are refused" with scenarios {
  with_example(() => {
    write_file("fair/entries.csv", example_entries.replace("Two Sis", "Two Sis\u{0}"))
    expect run_command("fair lineup") == zero_at("entries.csv", 3)

    write_file("fair/ribbons.csv", zeroed(example_ribbons, from: 152, count: 104))
    expect run_command("fair standings") == zero_at("ribbons.csv", 4)

    write_file("fair/ribbons.csv", example_ribbons.trim_suffix("\n") + "\u{0}".repeat(100))
    expect run_command("fair standings") == zero_at("ribbons.csv", 9)

    write_file("fair/ribbons.csv", example_ribbons)
    write_file("fair/quilts.csv", example_quilts.replace("Two Sis", "Two Sis\u{0}"))
    expect run_command("fair standings") == zero_at("quilts.csv", 5)
  })
}

test "zeros are refused wherever they start and end, even inside a character" with scenarios {
  with_example(() => {
    write_file("fair/entries.csv", example_entries)
    (name, file) = each(
      ("quilts.csv", example_quilts.replace("Cy Ortiz", "Ayşe 王芳")),
      ("ribbons.csv", ribbons_with_notes("☆", "\r\n")),
      ("entries.csv", example_entries.replace("Two Sisters", "\"Zoë, Too\"")),
    )
    for from in 0..file.size {
      for count in [1, 50] {
        write_file("fair/{name}", zeroed(file, from, min(count, file.size - from)))
        line = file.bytes[..from].count(byte => byte == '\n') + 1
        expect run_command("fair lineup") == zero_at(name, line)
      }
    }
  })
}

test "a file in UTF-16 is told that it isn't UTF-8, and not that it's damaged" with scenarios {
  with_example(() => {
    write_file("fair/quilts.csv", [0xff, 0xfe, 'i', 0, 'd', 0])
    expect run_command("fair quilts") == refused(2, `"fair/quilts.csv": it isn't UTF-8 text`)
  })
}

test "a file is damaged if its first zero comes before it stops being UTF-8" with scenarios {
  with_example(() => {
    not_utf8 = refused(2, `"fair/quilts.csv": it isn't UTF-8 text`)
    (title, surname, expected) = each(
      ("Rose", "Roy", not_utf8),
      ("Rose", "R\u{0}oy", not_utf8),
      ("Ro\u{0}se", "Roy", zero_at("quilts.csv", 6)),
    )
    latin_e: List<u8> = [0xeb]
    row = concat(["Q5,{title},,2026,Zo", latin_e, " {surname},,,\n"])
    write_file("fair/quilts.csv", concat([example_quilts, row]))
    expect run_command("fair quilts") == expected
  })
}

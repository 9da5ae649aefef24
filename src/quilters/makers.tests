// Lists of makers, in quilts.csv and in `new-entry`'s options: what's split, and what's refused.
import server/scenarios { run_command, write_file }
import /samples { example_quilts, example_ribbons }
import ./main { commands, refused, standings_rows, with_example }

test "two makers on two lines of a cell aren't taken for one new beginner" with scenarios {
  with_example(() => {
    write_file("fair/quilts.csv", example_quilts + "Q5,Rose,,2026,\"Ann Lee\nEve Park\",,,\n")
    expect run_command("fair entry Q5") == refused(
      1,
      "quilts.csv: line 6: put a semicolon between Ann Lee and Eve Park,"
        + " or a space if they're one name",
    )
  })
}

const maker_options: [Str] = ["--pieced-by", "--stitched-by", "--paid-piecer", "--paid-stitcher"]

fn joined_makers(name: Str, join: Str) -> Text {
  "{name} may be more than one maker, so put semicolons between makers,"
    + " or write one maker's name without \"{join}\""
}

test "new-entry doesn't take joined makers for one new beginner" with scenarios {
  with_example(() => {
    for option in maker_options {
      command = "fair new-entry Rose --finished 2027 {option}"
      for (name, join) in [
        ("Ann Lee and Bea Cho", "and"),
        ("Ann Lee AND Bea Cho", "and"),
        ("Ann Lee&Bea Cho", "&"),
        ("Ann Lee + Bea Cho", "+"),
        ("Ann Lee/Bea Cho", "/"),
        ("Lee, Ann", ","),
      ] {
        expect run_command("{command} '{name}'") == refused(1, joined_makers(name, join))
      }

      expect run_command("{command} 'Ann Lee; and Bea Cho'")
        == refused(1, joined_makers("and Bea Cho", "and"))
    }
  })
}

test "an and beside a mark still joins makers" with scenarios {
  with_example(() => {
    name = each("Ann B. and Bea Cho", "Ann Lee and 'Bea Cho'")
    expect run_command("fair new-entry Rose --finished 2027 --pieced-by \"{name}\"")
      == refused(1, joined_makers(name, "and"))
  })
}

test "a win by joined makers stops every command, until a semicolon parts them" with scenarios {
  with_example(() => {
    write_file(
      "fair/ribbons.csv",
      example_ribbons + "2026,State Fair,Team piecing,piecing,8,1,Q5\n",
    )
    write_file("fair/quilts.csv", example_quilts + "Q5,Rose,,2026,Ann Lee & Bea Cho,,,\n")
    for command in commands {
      expect run_command("fair {command}")
        == refused(1, "quilts.csv: line 6: " + joined_makers("Ann Lee & Bea Cho", "&"))
    }

    write_file("fair/quilts.csv", example_quilts + "Q5,Rose,,2026,Ann Lee; Bea Cho,,,\n")
    rows = standings_rows()
    expect rows.has("Ann Lee piecing Advanced 4 0 -")
    expect rows.has("Bea Cho piecing Intermediate 2 0 2 wins")
  })
}

test "a quilt's names may hold a join, and a maker's may hold the letters of one" with scenarios {
  with_example(() => {
    result = run_command(
      "fair new-entry 'Stars and Stripes, Again' --finished 2027"
        + " --pieced-by 'Sandy Anderson; Ann Lee-Rand'"
    )
    expect result.exit_code == 0
      and result.stdout.lines()
        .has("In piecing it enters as Beginner, the division of Sandy Anderson and Ann Lee-Rand.")

    write_file("fair/quilts.csv", example_quilts + "Q5,Rose,Sun & Moon,2026,Cy Ortiz,,,\n")
    expect run_command("fair entry 'Sun & Moon'").stdout.starts_with("Rose (formerly Sun & Moon)\n")
  })
}

fn stand_in(name: Str) -> Text {
  "{name} isn't a maker's name, so write the maker's own name, or leave it out"
}

test "a stand-in for a maker stops every command, until her name is written" with scenarios {
  with_example(() => {
    for (cell, name) in [
      ("same", "same"),
      ("SELF", "SELF"),
      ("Unknown", "Unknown"),
      ("-", "-"),
      ("?", "?"),
      ("/", "/"),
      ("Bea Cho; me", "me"),
    ] {
      write_file("fair/quilts.csv", example_quilts + "Q5,Rose,,2027,Dot Meyer,{cell},,\n")
      for command in commands {
        expect run_command("fair {command}") == refused(1, "quilts.csv: line 6: " + stand_in(name))
      }
    }

    write_file("fair/quilts.csv", example_quilts + "Q5,Rose,,2027,Dot Meyer,Dot Meyer,,\n")
    expect run_command("fair entry Q5").stdout.contains("  Open: 203 Professional stitching\n")
  })
}

test "new-entry doesn't make a Professional called no" with scenarios {
  with_example(() => {
    command = "fair new-entry Rose --finished 2027 --stitched-by 'Bea Cho' --paid-stitcher no"
    expect run_command(command) == refused(1, stand_in("no"))
  })
}

test "a quilt may be called Unknown, and a maker's name may hold a stand-in" with scenarios {
  with_example(() => {
    name = each("Sam Self", "No Mi", "王芳", "1042")
    result = run_command("fair new-entry Unknown --finished 2027 --pieced-by '{name}'")
    expect result.exit_code == 0 and result.stdout.contains("  Open: 101 Beginner piecing\n")
  })
}

// What a clerk might type in a list of makers, and how a judge would read it.
table Typed  | typed: Str  | reads_as: Str {
  name       | "Sy"        | "sy"
  word       | "and"       | "and"
  capitals   | " AnD "     | " and "
  split_word | "a\u{ad}nd" | "and"
  with_word  | " with "    | " with "
  comma      | ","         | ","
  ampersand  | "&"         | "&"
  plus       | "+"         | "+"
  slash      | "/"         | "/"
  hyphen     | "-"         | "-"
  full_stop  | "."         | "."
  apostrophe | "’"         | "'"
  query      | "?"         | "?"
  digit      | "7"         | "7"
  stand_in   | "No"        | "no"
  space      | " "         | " "
  hard_space | "\u{a0}"    | " "
  unseen     | "\u{200b}"  | ""
  semicolon  | ";"         | ";"
}

type TypedList = List<Typed> where it.size <= 6

// Runs the command with this list in each of the four options, and then in each of the four
// columns.
fn exit_codes_with(list: Str) -> List<Int> {
  write_file("fair/quilts.csv", example_quilts)
  var codes = maker_options.map(
    option => run_command(
      "fair new-entry Rose --finished 2027 --pieced-by Eve {option} 'Eve;{list}'"
    ).exit_code
  )

  cell = "\"{list}\""
  for makers in ["{cell},Eve,,", "Eve,{cell},,", "{cell},Eve,{cell},", "Eve,{cell},,{cell}"] {
    write_file("fair/quilts.csv", example_quilts + "Q5,Rose,,2026,{makers}\n")
    codes.push(run_command("fair entry Q5").exit_code)
  }

  codes
}

const stand_ins: [Str] = ["same", "self", "me", "ditto", "unknown", "none", "yes", "no"]

fn reads_as_one_maker(name: Str) -> Bool {
  is_joined = name.split(' ').has("and") or [",", "&", "+", "/"].any(mark => name.contains(mark))
  is_somebody =
    name.bytes.any(byte => byte.is_letter() or byte.is_digit()) and not stand_ins.has(name.trim())
  is_somebody and not is_joined
}

test "wherever makers are listed, they're accepted just if each name reads as one maker" (
  list: TypedList,
) with scenarios {
  with_example(() => {
    names = list.map(part => part.reads_as).join("")
    is_good = names.split(';').all(name => name.is_blank() or reads_as_one_maker(name))
    expect exit_codes_with(list.map(part => part.typed).join(""))
      == List.filled(8, if is_good { 0 } else { 1 })
  })
}

test "wherever makers are listed, each stand-in is refused, however it's typed" with scenarios {
  with_example(() => {
    for word in stand_ins {
      for list in [
        copy word,
        "Flo;\u{a0}{word.upper_ascii()} ;Gus",
        "{word[..1]}\u{ad}{word[1..]}\u{200e}",
      ] {
        expect exit_codes_with(list) == List.filled(8, 1)
      }

      expect exit_codes_with("{word} Lee; Ann {word}; {word}a") == List.filled(8, 0)
    }
  })
}

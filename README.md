# Quilters Moving Up

At a state fair, beginning quilters should compete against other beginners. This program helps the
judges see to that. It reads their rules and years of past ribbons, and works out each quilter's
division and whether each quilt may still enter. It then places this year's entries in classes, and
says what one more win would change. It's a library, with a small command that drives it.

- A quilter has one division for piecing and another for stitching. Wins move them up, and so can
  paid work.
- A class with too few entrants is called *thin*, and a win in it never moves anybody up.
- A shared quilt enters in the division of its most advanced maker in the skill that's judged.
- A quilt retires when it has won too much or grown too old. Renaming it never clears its record.

## Try it
The folder example/ holds the records of a small fair. From the top of this project, build the
command, and ask it about one of that fair's quilts:

    stet build src/quilters/main.stet -o tmp/main
    tmp/main example entry "Two Sisters"

It prints this:

    Two Sisters
    Finished in 2026, with 1 win so far: 2 wins left, through 2031.

    In piecing it enters as Intermediate, the division of Ann Lee.
      Open: 102 Intermediate piecing
      One more win, in a class of 3 or more:
        Ann Lee moves up from Intermediate to Advanced.
        Bea Cho moves up from Beginner to Intermediate.
        The quilt has 1 win left.
      One more win, in a smaller class:
        Nobody moves up.
        The quilt has 1 win left.

    In stitching it enters as Beginner, the division of Bea Cho.
      Open: 201 Beginner stitching
      One more win, in a class of 3 or more:
        Nobody moves up.
        The quilt has 1 win left.
      One more win, in a smaller class:
        Nobody moves up.
        The quilt has 1 win left.

Bea Cho is a beginner, but she pieced this quilt with Ann Lee, so it can't enter the beginners'
piecing class.

There are five commands. Each takes a folder of records, which it only reads.

| Command | What it does |
|-|-|
| `standings` | It lists each quilter's division in each skill. |
| `quilts` | It lists how many wins and years each quilt has left. |
| `entry` | It gives the report above for a quilt on record, by its id or any name that it has had. |
| `new-entry` | It gives the same report for a quilt that isn't on record yet. |
| `lineup` | It places all of this year's entries in classes. |

You can try the other four like this:

    tmp/main example standings
    tmp/main example quilts
    tmp/main example new-entry Rose --finished 2027 --pieced-by "Bea Cho" --paid-stitcher "Flo Diaz"
    tmp/main example lineup

The command exits with 1 if it refuses a record or a quilt, with 2 for a wrong command line or a
file that can't be read, and with 3 if its output was lost.

## The records
To keep your own fair's records, start from a copy of example/. Save the files as UTF-8.

**rules.json** holds the judges' rules, and needs all of these:

| Rule | Meaning |
|-|-|
| `year` | This is the year of the fair that's being entered. |
| `divisions` | List them lowest first. Everyone starts in the first. Each later one is reached by a lifetime total of `wins` in a skill, by ever having done `paid_work` in it, or by either. A quilter is in the highest that they reach, so none that takes paid work may be above one for paid work alone. |
| `classes` | Each has a `name`, the `skill` that it judges (`piecing` or `stitching`) and the `divisions` that may enter. To let quilters enter above their division, list the lower ones too. A class may also have a `fold_into`, which is explained below. |
| `winning_places` | Write 1 if only first place is a win, 2 if second is too, and so on. |
| `min_entrants` | A class with fewer entrants than this is thin. |
| `retire_after_wins` | A quilt retires when it has this many wins, in both skills together. |
| `thin_wins_retire` | If this is true, wins in thin classes count toward retirement. |
| `max_age` | A quilt may enter until this many years after the year that it was finished. |

**quilts.csv** has a row for each quilt, with its `id`, its `name`, the year that it was `finished`,
and whom it was `pieced_by` and `stitched_by`. Its `id` never changes. To rename it, change `name`
and put the old one in `former_names`. `paid_for_piecing` and `paid_for_stitching` name those of its
makers who were paid. To record paid work on a quilt that was never shown, give it a row too.

**ribbons.csv** has a row for each ribbon, with its `year`, `fair` and `class`, the `skill` that was
judged, the number of `entrants`, the `place`, and the id of the `quilt`.

**entries.csv** is only for `lineup`. It has a row for each entry form, with the `quilt`, by its id
or any name that it has had, and the `class` that it asks for. Put a new quilt in quilts.csv first.

### Writing names
Separate makers with semicolons, both in quilts.csv and in `new-entry`'s options. A maker's name is
refused if it holds a comma, `&`, `+`, `/` or the word `and`, so write `Lee, Ann` or a guild's name
without them.

A stand-in for a maker is refused too, so write the maker's own name, or leave it out. A stand-in is
a name with no letter or digit of any alphabet, such as `-` or `?`, or one that matches `same`,
`self`, `me`, `ditto`, `unknown`, `none`, `yes` or `no`. Quilts' names, ids, fairs and classes may
hold any of these marks and words, and so may a `Maker` that you pass to the library.

Wherever names and ids are matched, case makes no difference, and nor do the spaces beside a full
stop, a hyphen or an apostrophe, of any style. So `A.B. LEE` is `A. B. Lee`. A dotless `ı` matches
`I`, and so `i` too. Accents, the dot of `İ`, the marks themselves and the space in `De Vries` do
count, so `A B Lee` is another quilter.

### Damaged files
Two things that would lose rows are refused in all three CSV files, in any column, extra ones
included. One is a zero byte, such as a crash leaves. The other is a quoted cell that spans lines
and begins, spaces aside, with a comma or a line break, since that's how a typed ditto mark, `"`,
reads. Other cells may span lines, and a ditto mark as a spreadsheet saves it, `""""`, is ordinary
text.

## The lineup
`lineup` takes the rows of entries.csv in order. A quilt goes in the class that it asked for if
that's open to it. If not, it's moved to the only open class in that skill. If it has several to
choose from, or none, or is already in a class of that skill, its row is turned away with the
reason. The command exits with 0 even then.

The report lists each class's entrants, and what each one's win alone would change at the class's
final size. For example/, it begins and ends like this:

    101 Beginner piecing: 1 entrant, thin
      Q3, Log Cabin
        If it wins: Nobody moves up. The quilt has 1 win left.
    ...

    Line 3: moved Q4 from 101 Beginner piecing to 102 Intermediate piecing: it enters as Intermediate, the division of Ann Lee.
    Line 4: turned away: Q1 is retired for its wins.
    3 placed, 1 of them moved, 1 turned away.

### Folding a thin class into another
To judge a thin class along with another, give it a `fold_into` in rules.json:

    { "name": "102 Intermediate piecing", "skill": "piecing", "divisions": ["Intermediate"],
      "fold_into": "103 Master piecing" },
    { "name": "103 Master piecing", "skill": "piecing",
      "divisions": ["Intermediate", "Advanced", "Professional"] },

If 102 is thin once all the rows are placed, all its entrants go into 103, even if that's still
thin. The counts and forecasts are for the classes after folding. A fold isn't counted as a move,
and each folded quilt gets a line above the totals:

    Folded Q4 from 102 Intermediate piecing into 103 Master piecing.

A `fold_into` has to be the exact name of another class in the same skill, which has no `fold_into`
itself. That class has to list all of this one's divisions, so that no quilt is folded into a class
that isn't open to it. Any other `fold_into` stops every command.

An Intermediate quilt may now ask for either class. If it asks for neither, it's moved to 102, since
a move sets aside each open class that another open one folds into. That counts as a move, and 102
may then be folded as usual. If several classes are left even so, the row is told to choose among
all the open ones.

## Warnings
A retired quilt may come back under a new id. So `entry`, `new-entry` and `lineup` warn of each
other quilt that has the same makers and year, or that shares both a maker and a name, where former
names and ids count as names. Below its table, `quilts` warns of each quilt with wins left that
shares a maker and a name with another, and names the first such other:

    Check that Q5 isn't Q1, Prairie Dawn (formerly Harvest Star): retired for its wins.

A misspelled name would make a new beginner. So if an entrant has no ribbon yet, `lineup` asks about
each maker of the judged work who is on no other quilt:

    Check that Anne Lee is new: no other quilt lists that name.

## The library
In your own project, run `stet add DIR fair/quilters`, where DIR is this folder. The library reads
and prints nothing. `quilters.load` makes a `Ledger` from the text of the three files. Or start with
`Ledger(rules)`, and call `add_quilt`, `add_award` and `rename`. If you have a CSV file's bytes,
`quilters.csv_text` makes its text as the command does.

    import fair/quilters/entries { Entry }
    import fair/quilters/forecasts { forecast }
    import fair/quilters/ledger { Ledger }
    import fair/quilters/rules { Ribbon }

    // Who would move up if this quilt won a piecing class of twelve?
    pub fn who_moves_up(ledger: Ledger, id: Str) -> List<Text> {
      outcome = forecast(Entry(ledger, id), Ribbon { skill: :piecing, place: 1, entrants: 12 })
      outcome.promotions.map((_, promotion) => copy promotion.name)
    }

`ledger.level(role)` is a quilter's division in a skill, as a position in the rules. An `Entry` has
`level(skill)`, `open_classes(skill)` and `eligibility()`.

`lineups.line_up(ledger, requests)` takes the rows from `quilters.load_entries`, or `Request`s of
your own. Its `decisions` have each row's `Placement` or `Reason`, and its `rosters` have each
class's entrants, with their warnings and forecasts. Both are as they stand after folding. If a
quilt was folded, its `Placement`'s `folded_from` is the class that it left. Otherwise that's none.
`lineup_report.describe` makes the report.

## What's proved
The compiler proves the statements below about the library's calls, for any rules and any history.
Reading the files, matching names and printing are only tested.

**What goes on record**
- A ledger starts empty, with the rules that it's given. It refuses rules for these mistakes, and
  for no others:
  - Two divisions, or two classes, have exactly the same name.
  - The first division asks for wins or paid work.
  - A later one asks for nothing, or for no more wins than an earlier one.
  - A division that takes paid work is above one for paid work alone.
  - A class lists no division, or an unknown one.
  - A `fold_into` doesn't name another class in the same skill, which lists all of this one's
    divisions and has no `fold_into` itself.
- Under rules that it accepts, some quilter could reach each division.
- `add_quilt` accepts a quilt just if its id is new, it was finished by the rules' year, it has a
  maker, and no id or name is blank. The record then has that id, name and year, and exactly the
  described makers, with their skills and paid work. No other quilt is changed.
- `add_award` accepts a ribbon just if all of these hold:
  - Its quilt is on record, and somebody did the judged work.
  - Its year isn't before the quilt was finished, or after the rules' year.
  - Its fair and class are named, and its place is within the number of entrants.
  - Any earlier ribbons in that class, at that fair in that year, are for other quilts, agree on the
    skill and the number of entrants, and are fewer than the entrants.
- A quilt's ribbons are exactly those that were accepted for it.
- `rename` accepts any name that isn't blank, for any quilt on record. That quilt takes the name and
  keeps its former ones. No other quilt changes, nor any ribbon, maker, year or credit.
- A call that's refused changes nothing.

**What follows from the record**
- A ribbon from a class with too few entrants changes nobody's division.
- A quilter's wins in a skill are exactly those that their own work in it took, outside thin
  classes. They count as paid in a skill just if they were paid for it on some quilt.
- A quilter is in the highest division that their wins and paid work reach. `wins_to_move_up` is the
  fewest further wins that would move them up.
- A quilt enters each skill in the division of its most advanced maker in that skill.
  `most_advanced` lists just its makers in that skill and division, once each.
- Unless it's retired, a quilt is offered exactly the classes in a skill that list its division. So
  it's never offered a class for beginners alone if someone more advanced did that work.
- A quilt is retired just when it has reached the limit on wins or passed the limit on age, and it's
  then offered no class. Until then, its wins left and its last year are what those limits leave.
- `find_id` finds a quilt by its id. It also finds it by each name that it has had, unless that name
  is some quilt's id. If several quilts have had the name, it refuses and lists them all.
- `lookalikes` lists every other quilt that shares both a maker and a name, past or present, with
  this one. Whatever it lists shares a name or an id with this one, or has the same makers and year.
- Each quilt with wins left that shares a maker, and a name or an id, with another is picked for a
  warning below the table of quilts.
- For any ribbon that could be recorded, a forecast says just what recording it would change: who
  moves up, from and to which division, and the quilt's eligibility. A win's forecast depends on
  whether its class is thin, but not otherwise on its place or the class's size.

**A lineup**
- Each row gets one decision. If it's placed, the quilt has the id or has had the name that the row
  gave, and the class is open to it, in the skill that the row asked for, even after folding. No
  quilt is placed twice in a skill.
- A row that gives a quilt's id and the exact name of a class that's open to it gets that class,
  before any folding, unless a cell is blank or an earlier row placed the quilt in that skill.
- A quilt is folded just if its row was placed in a thin class that has a `fold_into`. It goes into
  the class named, and `folded_from` is the one that it left.
- Folding loses no entrant and changes no other decision. Without a `fold_into`, nothing is folded.
- A class with a `fold_into` ends up empty or with enough entrants.
- Each class lists the quilts that are in it after folding, once each, and no others.
- Each entrant's forecast is what recording a first place in a class of that final size would
  change, if no other ribbon were recorded first.

**Where the proofs stop.** They begin at the calls above and end at the values that those return.
They don't say which spellings count as one name, or as blank. Nor can they catch a misspelling,
which can make a new beginner, or let a ribbon count twice under two names for its fair. They say
whether a record is refused, but not which reason is given. They're about calls that finish, so they
don't rule out a panic: indexes and arithmetic that the compiler can't prove safe are checked at run
time.

## What's only tested
Tests try the following on examples and generated inputs, but no proof covers them.

- The files and the command line are read as described above, and joined makers, stand-ins, ditto
  marks and zero bytes are refused.
- Names match as described above. That's tried with every letter, space, punctuation mark and unseen
  character that Unicode has.
- `lookalikes` lists a quilt for the same makers and year alone, or for an id used as a name, and it
  lists none without a maker in common.
- A warning below the table names the right quilt, and no needless one is given there.
- The reason for a refusal, the "Thin wins" column, the exit codes and all that's printed are right.
- A lineup's row that gives a quilt's name, spells its class loosely or asks for a class that isn't
  open is placed, moved or turned away as it should be. If it's placed, the proved rules above still
  hold.
- A lineup gives the right warnings, lists the entrants in order, calls the right classes thin, and
  doesn't count a fold as a move.

Generated histories are compared with a slow model, from the files' text to the printed tables,
advice and lineup. They have up to three quilters and four divisions, with shared and paid work,
ties, thin classes, folds, classes for several divisions, and renamed, new and old quilts. The
warnings have a model of their own, and generated lists of makers go through every column and
option. Ditto marks are drawn for any cells of the CSV files, zeros start at each of their bytes,
and each direction mark goes through every report. A script runs each command on 100,000 quilts,
300,000 ribbons and 5,000 entries, which takes about a second and 250 MB, and folds 5,000 classes
into one, which takes two. Another adds the library to a new project and calls it.

## Limits
**Wins and entrants**
- This year's rules judge all past ribbons again, so changing a rule can move a quilter up or down,
  or bring a quilt out of retirement.
- A ribbon counts twice if its fair is spelled two ways, or if a folded quilt's win is recorded
  under both classes.
- Entrants are counted by quilt, so one maker's three quilts, or one quilt under two ids, can make a
  contest.

**Names**
- Nothing can tell that two spellings are one quilter, and a name that isn't on record is a new
  beginner. `Ann Lee (paid)`, `Ann Lee (and Bea Cho)` and wide letters such as `Ａｎｎ` make a new
  quilter. So do other joins, such as `with`, and other stand-ins, such as `myself` or `TBD`.
- Only `lineup` asks whether a maker is new, and it misses a misspelling that's on two quilts.
- A retired quilt can return without a warning under a new id and name, even with the same piecer,
  if its stitcher or year differs.
- An id wins over a name. If one quilt has the id 1776 and another is called 1776, asking for `1776`
  finds the first.
- A semicolon always separates former names. `Stars; Stripes` becomes two, so the quilt keeps its
  record, but isn't found, or warned of, by that whole name.
- Classes whose names differ only in case or spacing are two in the rules, but one in ribbons.csv.

**Files**
- A file that's cut short inside its last id can credit another quilt, as when `Q41` becomes `Q4`.
- Stray quotation marks other than ditto marks can join two rows without a warning, as when one note
  is `"big` and the next is `6"`.
- A row of quoted empty cells above the header is refused, and so is a last line of just `""`.
- A record can't be a link to a file outside its folder.

**Long reports**
- A shared stitcher and a common title bring many warnings. A lineup prints them all, and every id
  of a name that's ambiguous, so thousands of entrants that look alike make millions of lines.

NOTES.md has the rest of the rules.

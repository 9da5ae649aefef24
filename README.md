# Quilters Moving Up

A library, with a small command, that turns years of fair ribbons into each quilter's division and
each quilt's remaining eligibility. It lists the classes open to an entry, and says what one more
win would change, for one quilt or for a whole fair's. Piecing and stitching are credited
separately.

## Try it
`stet build src/quilters/main.stet -o tmp/main` builds the command. It takes a folder of records,
which it only reads.

    tmp/main example standings            # each quilter's division in each skill
    tmp/main example quilts               # each quilt's remaining eligibility
    tmp/main example entry "Two Sisters"  # a quilt on record, by its id or any name it has had
    tmp/main example new-entry Rose --finished 2027 --pieced-by "Bea Cho" --paid-stitcher "Flo Diaz"
    tmp/main example lineup               # each row of entries.csv, placed in a class

The third begins:

    Two Sisters
    Finished in 2026, with 1 win so far: 2 wins left, through 2031.

    In piecing it enters as Intermediate, the division of Ann Lee.
      Open: 102 Intermediate piecing
      One more win, in a class of 3 or more:
        Ann Lee moves up from Intermediate to Advanced.
        Bea Cho moves up from Beginner to Intermediate.
        The quilt has 1 win left.
      One more win, in a smaller class:
        Nobody moves up.
        The quilt has 1 win left.

A retired quilt may come back under a new id. So `entry` and `new-entry` warn of each other quilt
that has the same makers and year, or that shares both a maker and a name, where former names and
ids count. Below its table, `quilts` warns of each quilt with wins left that shares a maker and a
name with another, and names the first such other:

    Check that Q5 isn't Q1, Prairie Dawn (formerly Harvest Star): retired for its wins.

`lineup` takes the rows of entries.csv in order. A quilt goes in the class that it asked for if
that's open to it. If not, it's moved to the only open class in that skill, setting aside each that
another open one folds into. If several are left, it has to choose among all the open classes, and
its row is turned away with that reason. So is a row whose quilt has no open class, or is already in
one of that skill. The report lists each class's entrants, and what a win would change at the
class's final size:

    101 Beginner piecing: 1 entrant, thin
      Q3, Log Cabin
        If it wins: Nobody moves up. The quilt has 1 win left.
    ...

    Line 3: moved Q4 from 101 Beginner piecing to 102 Intermediate piecing: it enters as Intermediate, the division of Ann Lee.
    Line 4: turned away: Q1 is retired for its wins.
    3 placed, 1 of them moved, 1 turned away.

To judge a thin class along with another, give it a `fold_into` in rules.json:

    { "name": "102 Intermediate piecing", "skill": "piecing", "divisions": ["Intermediate"],
      "fold_into": "103 Master piecing" },
    { "name": "103 Master piecing", "skill": "piecing",
      "divisions": ["Intermediate", "Advanced", "Professional"] },

If 102 is thin once all the rows are placed, its entrants go into 103, even if that's still thin.
The counts and forecasts are for the classes after folding. A fold isn't a move, and each folded
quilt gets a line above the totals:

    Folded Q4 from 102 Intermediate piecing into 103 Master piecing.

103 has to list Intermediate here, so that no quilt is folded into a class that isn't open to it.
An Intermediate quilt may then ask for either class. If it asks for neither, it's moved to 102. That
counts as a move, and 102 may then be folded as usual.

Each entrant gets `entry`'s warnings. If it has no ribbon yet, it also gets one for each maker of
the judged work who is on no other quilt, since that may be a misspelling. A misspelling that's
repeated on two quilts is missed.

    Check that Anne Lee is new: no other quilt lists that name.

The five reports leave out the direction marks that come along when a name is pasted: U+061C,
U+200E, U+200F, U+202A to U+202E, and U+2066 to U+2069. A control character prints as U+FFFD.

The command exits with 1 if it refuses a record or a quilt, 2 for a wrong command line or a file
that can't be read, and 3 if output was lost. `lineup` exits with 0 even if it turned rows away.

## The records
Start from a copy of example/. The files are UTF-8.

**rules.json** needs all of these:

| Rule | Meaning |
|-|-|
| `year` | The year of the fair that's being entered |
| `divisions` | Lowest first. Everyone starts in the first. Each later one is reached by a lifetime total of `wins` in a skill, by `paid_work` in it, or by either. A quilter is in the highest that they reach, so none that takes paid work may be above one for paid work alone |
| `classes` | Each has a `name`, the `skill` that it judges (`piecing` or `stitching`) and the `divisions` that may enter. It may have a `fold_into`, which is the exact name of another class in that skill. That class has to list all of this one's divisions, and can't have a `fold_into` itself |
| `winning_places` | 1 if only first place is a win, 2 if second is too, and so on |
| `min_entrants` | A class with fewer is thin, and a win in it doesn't count toward a promotion |
| `retire_after_wins` | A quilt retires when it has this many wins, in both skills together |
| `thin_wins_retire` | Whether thin wins count toward that |
| `max_age` | A quilt may enter until this many years after the year that it was finished |

**quilts.csv** has a row for each quilt. Its `id` never changes. To rename it, change `name` and put
the old one in `former_names`. `paid_for_piecing` and `paid_for_stitching` name those in `pieced_by`
and `stitched_by` who were paid. To record paid work on a quilt that was never shown, give it a row
too.

Separate makers with semicolons, in those four columns and in `new-entry`'s options. A maker's name
is refused if it holds a comma, `&`, `+`, `/` or the word `and`, so write `Lee, Ann` or a guild's
name without them. A stand-in is refused too, so write the maker's own name, or leave it out. That's
a name with no letter or digit of any alphabet, such as `-` or `?`, or one that matches `same`,
`self`, `me`, `ditto`, `unknown`, `none`, `yes` or `no`.

Other joins, such as `with`, other stand-ins, such as `myself` or `TBD`, and misspellings still make
a new quilter, who is a beginner. Quilts' names, ids, fairs and classes may hold any of these, and
so may a `Maker` that you pass to the library.

Wherever names and ids are matched, case makes no difference, and nor do the spaces beside a full
stop, a hyphen or an apostrophe, of any style. So `A.B. LEE` is `A. B. Lee`. A dotless `ı` matches
`I`, and so `i` too. Accents, the dot of `İ`, the marks themselves and the space in `De Vries`
count, so other spellings, such as `A B Lee`, still make a new quilter.

**ribbons.csv** has a row for each ribbon: its `year`, `fair`, `class`, the `skill` that was judged,
the number of `entrants`, the `place`, and the id of the `quilt`.

**entries.csv** is only for `lineup`. It has a row for each entry form: the `quilt`, by its id or
any name that it has had, and the `class` that it asks for. Put a new quilt in quilts.csv first.

Two things that would lose rows are refused in all three CSV files, in any column, extra ones
included. One is a zero byte, such as a crash leaves. The other is a quoted cell that spans lines
and begins, spaces aside, with a comma or a line break, since that's how a typed ditto mark, `"`,
reads. Other cells may span lines, and a ditto mark as a spreadsheet saves it, `""""`, is ordinary
text.

## The library
In your own project, run `stet add DIR fair/quilters`, where DIR is this folder. The library reads
and prints nothing. `quilters.load` makes a `Ledger` from the text of the three files. Or start with
`Ledger(rules)`, and call `add_quilt`, `add_award` and `rename`.

    import fair/quilters/entries { Entry }
    import fair/quilters/forecasts { forecast }
    import fair/quilters/ledger { Ledger }
    import fair/quilters/rules { Ribbon }

    // Who would move up if this quilt won a piecing class of twelve?
    pub fn who_moves_up(ledger: Ledger, id: Str) -> List<Text> {
      outcome = forecast(Entry(ledger, id), Ribbon { skill: :piecing, place: 1, entrants: 12 })
      outcome.promotions.map((_, promotion) => copy promotion.name)
    }

`ledger.level(role)` is a quilter's division in a skill, as a position in the rules. An `Entry` has
`level(skill)`, `open_classes(skill)` and `eligibility()`.

`lineups.line_up(ledger, requests)` takes the rows from `quilters.load_entries`, or `Request`s of
your own. Its `decisions` have each row's `Placement` or `Reason`, and its `rosters` have each
class's entrants, with their warnings and forecasts. Both are as they stand after folding. If a
quilt was folded, its `Placement`'s `folded_from` is the class that it left. Otherwise that's none.
`lineup_report.describe` makes the report.

## What's proved
These hold of the library's calls, for any rules and any history. Reading the files, matching names
and printing are only tested.

**What goes on record**
- A ledger starts empty, with the rules that it's given. It refuses rules for these mistakes, and
  for no others:
  - Two divisions, or two classes, have exactly the same name.
  - The first division asks for wins or paid work.
  - A later one asks for nothing, or for no more wins than an earlier one.
  - A division that takes paid work is above one for paid work alone.
  - A class lists no division, or an unknown one.
  - A `fold_into` doesn't name another class in the same skill, which lists all of this one's
    divisions and has no `fold_into` itself.
- Under rules that it accepts, some quilter could reach each division.
- `add_quilt` accepts a quilt just if its id is new, it was finished by the rules' year, it has a
  maker, and no id or name is blank. The record then has that id, name and year, and exactly the
  described makers, with their skills and paid work. No other quilt is changed.
- `add_award` accepts a ribbon just if all of these hold:
  - Its quilt is on record, and somebody did the judged work.
  - Its year isn't before the quilt was finished, or after the rules' year.
  - Its fair and class are named, and its place is within the number of entrants.
  - Any earlier ribbons in that class, at that fair in that year, are for other quilts, agree on the
    skill and the number of entrants, and are fewer than the entrants.
- A quilt's ribbons are exactly those that were accepted for it.
- `rename` accepts any name that isn't blank, for any quilt on record. That quilt takes the name and
  keeps its former ones. No other quilt changes, nor any ribbon, maker, year or credit.
- A call that's refused changes nothing.

**What follows from the record**
- A ribbon from a class with too few entrants changes nobody's division.
- A quilter's wins in a skill are exactly those that their own work in it took, outside thin
  classes. They count as paid in a skill just if they were paid for it on some quilt.
- A quilter is in the highest division that their wins and paid work reach. `wins_to_move_up` is the
  fewest further wins that would move them up.
- A quilt enters each skill in the division of its most advanced maker in that skill.
  `most_advanced` lists just its makers in that skill and division, once each.
- Unless it's retired, a quilt is offered exactly the classes in a skill that list its division. So
  it's never offered a class for beginners alone if someone more advanced did that work.
- A quilt is retired just when it has reached the limit on wins or passed the limit on age, and it's
  then offered no class. Until then, its wins left and its last year are what those limits leave.
- `find_id` finds a quilt by its id. It also finds it by each name that it has had, unless that name
  is some quilt's id. If several quilts have had the name, it refuses and lists them all.
- `lookalikes` lists every other quilt that shares both a maker and a name, past or present, with
  this one. Whatever it lists shares a name or an id with this one, or has the same makers and year.
- Each quilt with wins left that shares a maker, and a name or an id, with another is picked for a
  warning below the table of quilts.
- For any ribbon that could be recorded, a forecast says just what recording it would change: who
  moves up, from and to which division, and the quilt's eligibility. A win's forecast depends on
  whether its class is thin, but not otherwise on its place or the class's size.

**A lineup**
- Each row gets one decision. If it's placed, the quilt has the id or has had the name that the row
  gave, and the class is open to it, in the skill that the row asked for, even after folding. No
  quilt is placed twice in a skill.
- A row that gives a quilt's id and the exact name of a class that's open to it gets that class,
  before any folding, unless a cell is blank or an earlier row placed the quilt in that skill.
- A quilt is folded just if its row was placed in a thin class that has a `fold_into`. It goes into
  the class named, and `folded_from` is the one that it left.
- Folding loses no entrant and changes no other decision. Without a `fold_into`, nothing is folded.
- A class with a `fold_into` ends up empty or with enough entrants.
- Each class lists the quilts that are in it after folding, once each, and no others.
- Each entrant's forecast is what recording a first place in a class of that final size would
  change, if no other ribbon were recorded first.

**Where the proofs stop.** They begin at the calls above and end at the values that those return.
They don't say which spellings count as one name, or as blank. Nor can they catch a misspelling,
which can make a new beginner, or let a ribbon count twice under two names for its fair. They say
whether a record is refused, but not which reason is given. They're about calls that finish, so they
don't rule out a panic: indexes and arithmetic that the compiler can't prove safe are checked at run
time.

## What's only tested
- Reading the files and the command line, and refusing joined makers, stand-ins, ditto marks and
  zero bytes.
- Matching names, which is tried with every letter, space, punctuation mark and unseen character
  that Unicode has.
- That `lookalikes` lists a quilt for the same makers and year alone, or for an id used as a name,
  and that it lists none without a maker in common.
- Which other quilt a warning below the table names, and that no needless one is given there.
- The reason for a refusal, the "Thin wins" column, the exit codes and all that's printed.
- What becomes of a lineup's row that gives a quilt's name, spells its class loosely or asks for a
  class that isn't open: whether it's placed, moved or turned away, and why. If it's placed, the
  proved rules above still hold.
- A lineup's warnings, the entrants' order, which classes are called thin, and that a fold isn't
  counted as a move.

Generated histories are compared with a slow model, from the files' text to the printed tables,
advice and lineup. They have up to three quilters and four divisions, with shared and paid work,
ties, thin classes, folds, classes for several divisions, and renamed, new and old quilts. The
warnings have a model of their own, and generated lists of makers go through every column and
option. Ditto marks are drawn for any cells of the CSV files, zeros start at each of their bytes,
and each direction mark goes through every report. A script runs each command on 100,000 quilts,
300,000 ribbons and 5,000 entries, which takes about a second and 250 MB, and folds 5,000 classes
into one, which takes two. Another adds the library to a new project and calls it.

## Limits
- Other stray quotation marks can still join two rows without a warning, as when one note is `"big`
  and the next is `6"`.
- Nothing can tell that two spellings are one quilter. A name that isn't on record is a new
  beginner.
- A semicolon always separates former names. `Stars; Stripes` becomes two, so the quilt keeps its
  record, but isn't found, or warned of, by that whole name.
- A quilt that returns with a new id, a new name and new makers can't be recognized.
- A lineup prints every warning, and every id of a name that's ambiguous. So thousands of entrants
  that all look alike make a report of millions of lines.

NOTES.md has the rest of the rules.

# Quilters Moving Up

A library, with a small command, that turns years of fair ribbons into each quilter's division and
each quilt's remaining eligibility. It lists the classes open to an entry, and says what one more
win would change, for one quilt or for a whole fair's. Piecing and stitching are credited
separately.

## Try it
`stet build src/quilters/main.stet -o tmp/main` builds the command. It takes a folder of records,
which it only reads.

    tmp/main example standings            # each quilter's division in each skill
    tmp/main example quilts               # each quilt's remaining eligibility
    tmp/main example entry "Two Sisters"  # a quilt on record, by its id or any name it has had
    tmp/main example new-entry Rose --finished 2027 --pieced-by "Bea Cho" --paid-stitcher "Flo Diaz"
    tmp/main example lineup               # each row of entries.csv, placed in a class

The third begins:

    Two Sisters
    Finished in 2026, with 1 win so far: 2 wins left, through 2031.

    In piecing it enters as Intermediate, the division of Ann Lee.
      Open: 102 Intermediate piecing
      One more win, in a class of 3 or more:
        Ann Lee moves up from Intermediate to Advanced.
        Bea Cho moves up from Beginner to Intermediate.
        The quilt has 1 win left.
      One more win, in a smaller class:
        Nobody moves up.
        The quilt has 1 win left.

A retired quilt may come back under a new id. So `entry` and `new-entry` warn of each other quilt
that has the same makers and year, or that shares both a maker and a name, where former names and
ids count. Below its table, `quilts` warns of each quilt with wins left that shares a maker and a
name with another, and names the first such other:

    Check that Q5 isn't Q1, Prairie Dawn (formerly Harvest Star): retired for its wins.

`lineup` takes the rows of entries.csv in order. A quilt goes in the class that it asked for if
that's open to it, or else is moved to the only one in that skill that is. Otherwise its row is
turned away with a reason, as it is if the quilt is already in a class of that skill. The report
lists each class's entrants, and what a win would change at the class's final size:

    101 Beginner piecing: 1 entrant, thin
      Q3, Log Cabin
        If it wins: Nobody moves up. The quilt has 1 win left.
    ...

    Line 3: moved Q4 from 101 Beginner piecing to 102 Intermediate piecing: it enters as Intermediate, the division of Ann Lee.
    Line 4: turned away: Q1 is retired for its wins.
    3 placed, 1 of them moved, 1 turned away.

To judge a thin class along with another, give it a `fold_into` in rules.json:

    { "name": "102 Intermediate piecing", "skill": "piecing", "divisions": ["Intermediate"],
      "fold_into": "103 Master piecing" },
    { "name": "103 Master piecing", "skill": "piecing",
      "divisions": ["Intermediate", "Advanced", "Professional"] },

If 102 is thin once all the rows are placed, its entrants go into 103, even if that's still thin.
The counts and forecasts are for the classes after folding. A fold isn't a move, and each folded
quilt gets a line above the totals:

    Folded Q4 from 102 Intermediate piecing into 103 Master piecing.

103 has to list Intermediate here, so that no quilt is folded into a class that isn't open to it.
An Intermediate quilt may then ask for either class. If it asks for neither, it has to choose.

Each entrant gets `entry`'s warnings. If it has no ribbon yet, it also gets one for each maker of
the judged work who is on no other quilt, since that may be a misspelling. A misspelling that's
repeated on two quilts is missed.

    Check that Anne Lee is new: no other quilt lists that name.

The command exits with 1 if it refuses a record or a quilt, 2 for a wrong command line or a file
that can't be read, and 3 if output was lost. `lineup` exits with 0 even if it turned rows away.

## The records
Start from a copy of example/. The files are UTF-8.

**rules.json** needs all of these:

| Rule | Meaning |
|-|-|
| `year` | The year of the fair that's being entered |
| `divisions` | Lowest first. Everyone starts in the first. Each later one is reached by a lifetime total of `wins` in a skill, by `paid_work` in it, or by either. A quilter is in the highest that they reach, so none that takes paid work may be above one for paid work alone |
| `classes` | Each has a `name`, the `skill` that it judges (`piecing` or `stitching`) and the `divisions` that may enter. It may have a `fold_into`, which is the exact name of another class in that skill. That class has to list all of this one's divisions, and can't have a `fold_into` itself |
| `winning_places` | 1 if only first place is a win, 2 if second is too, and so on |
| `min_entrants` | A class with fewer is thin, and a win in it doesn't count toward a promotion |
| `retire_after_wins` | A quilt retires when it has this many wins, in both skills together |
| `thin_wins_retire` | Whether thin wins count toward that |
| `max_age` | A quilt may enter until this many years after the year that it was finished |

**quilts.csv** has a row for each quilt. Its `id` never changes. To rename it, change `name` and put
the old one in `former_names`. `paid_for_piecing` and `paid_for_stitching` name those in `pieced_by`
and `stitched_by` who were paid. To record paid work on a quilt that was never shown, give it a row
too.

Separate makers with semicolons, in those four columns and in `new-entry`'s options. A maker's name
is refused if it holds a comma, `&`, `+`, `/` or the word `and`, so write `Lee, Ann` or a guild's
name without them. Other joins, such as `with`, and misspellings still make a new quilter, who is a
beginner. Quilts' names, ids, fairs and classes may hold any of these, and so may a `Maker` that you
pass to the library.

**ribbons.csv** has a row for each ribbon: its `year`, `fair`, `class`, the `skill` that was judged,
the number of `entrants`, the `place`, and the id of the `quilt`.

**entries.csv** is only for `lineup`. It has a row for each entry form: the `quilt`, by its id or
any name that it has had, and the `class` that it asks for. Put a new quilt in quilts.csv first.

## The library
In your own project, run `stet add DIR fair/quilters`, where DIR is this folder. The library reads
and prints nothing. `quilters.load` makes a `Ledger` from the text of the three files. Or start with
`Ledger(rules)`, and call `add_quilt`, `add_award` and `rename`.

    import fair/quilters/entries { Entry }
    import fair/quilters/forecasts { forecast }
    import fair/quilters/ledger { Ledger }
    import fair/quilters/rules { Ribbon }

    // Who would move up if this quilt won a piecing class of twelve?
    pub fn who_moves_up(ledger: Ledger, id: Str) -> List<Text> {
      outcome = forecast(Entry(ledger, id), Ribbon { skill: :piecing, place: 1, entrants: 12 })
      outcome.promotions.map((_, promotion) => copy promotion.name)
    }

`ledger.level(role)` is a quilter's division in a skill, as a position in the rules. An `Entry` has
`level(skill)`, `open_classes(skill)` and `eligibility()`.

`lineups.line_up(ledger, requests)` takes the rows from `quilters.load_entries`, or `Request`s of
your own. Its `decisions` have each row's `Placement` or `Reason`, and its `rosters` have each
class's entrants, with their warnings and forecasts. Both are as they stand after folding. If a
quilt was folded, its `Placement`'s `folded_from` is the class that it left. Otherwise that's none.
`lineup_report.describe` makes the report.

## What's proved
These hold of the library's calls, for any rules and any history.

**What goes on record**
- A ledger starts empty, with the rules that it's given. It refuses them just if two divisions or
  two classes share a name, a class lists no division or an unknown one, the first division asks for
  something, a later one asks neither for more wins than those before it nor for paid work alone, one
  that takes paid work is above one for paid work alone, or a `fold_into` isn't as the table above
  says.
- Under rules that it accepts, each division can be reached: it holds an unpaid quilter with just its
  number of wins or, if it's for paid work alone, a paid one with no wins.
- `add_quilt` accepts a quilt just if its id is new, it was finished by the rules' year, it has a
  maker, and no id or name is blank. The record then has that id, name and year, and exactly the
  described makers, with their skills and paid work. No other quilt is changed.
- `add_award` accepts a ribbon just if its quilt is on record, somebody did the judged work, its
  year is from the quilt's to the fair's, its fair and class are named, its place is within the
  class, and it fits the earlier ribbons of that class as NOTES.md says. A quilt's ribbons are
  exactly those that were accepted for it, and never two from one class.
- `rename` accepts any name that isn't blank, for any quilt on record. That quilt takes the name and
  keeps its former ones. No other quilt changes, nor any ribbon, maker, year or credit.
- A call that's refused changes nothing.

**What follows from the record**
- A ribbon from a class with too few entrants changes nobody's division.
- A quilter's wins in a skill are exactly the contested wins in that skill of the quilts on which
  they did that work. They count as paid in it just if they were paid for it on some quilt. Their
  division is the highest that those reach, and `wins_to_move_up` is the fewest that would raise it.
- A quilt's level in a skill is that of its most advanced maker in that skill, and `most_advanced`
  lists just the makers at that level, once each. Unless it's retired, it's offered exactly the
  classes in that skill that list that division. So it's never offered a class that's for beginners
  alone if someone more advanced did that work.
- A quilt is retired just when it has reached the limit on wins or passed the limit on age, and it's
  then offered no class. Until then, its wins left and its last year are what those limits leave.
- `find_id` finds a quilt by its id. It also finds it by each name that it has had, unless that name
  is some quilt's id. If several quilts have had the name, it refuses and lists them all.
- `lookalikes` lists every other quilt that has a maker in common with this one and has ever had one
  of its names, past or present. It lists one that shares no name or id with it only if their makers
  and year are the same.
- The warnings for the table of quilts have a line for every quilt with wins left that shares a
  maker and a name or id with another.
- For any ribbon that could be recorded, a forecast's promotions and eligibility are just what
  recording it would bring about, and each promotion has the name of the maker who would move up.
  Among wins in a skill, all that matters is whether the class is thin.

**A lineup**
- Each row gets one decision. If it's placed, the quilt has the id or has had the name that the row
  gave, and the class is open to it, in the skill that the row asked for, even after folding. No
  quilt is placed twice in a skill.
- A row that gives a quilt's id and the exact name of a class that's open to it, neither of them
  blank, gets that class or is folded from it, unless an earlier row placed the quilt in that skill.
- A quilt is folded just if its row was placed in a class that has a `fold_into` and too few
  entrants. It's then in the class of that name, and `folded_from` is the one that it left. Folding
  changes no other decision, so it loses no entrant, and does nothing if no class has a `fold_into`.
- A class with a `fold_into` ends up empty or with enough entrants.
- Each class lists the quilts that are in it after folding, once each, and no others.
- Each entrant's forecast is the one for a first place in a class of that size. So, as above, it's
  what recording that win would bring about.

**Where the proofs stop.** They begin at the calls above and end at the values that those return.
They take `key_of` and `is_blank` at their word on which names match and which are blank. They say
whether a record is refused, but not which reason is given. They're about calls that finish, so they
don't rule out a panic: indexes and arithmetic that the compiler can't prove safe are checked at run
time.

## What's only tested
Reading the files and the command line, and so turning rows and options into those calls. Also
matching names, the reason for a refusal, refusing joined makers, the rest of what `lookalikes`
lists, which quilt a warning below the table names and that no other quilt gets one, the "Thin wins"
column, the exit codes and all that's printed. Names are tried with every space, dash and unseen
character that Unicode has.

Of a lineup, it's only tested that a row finds its quilt by name just as `entry` does, that a class
is found by a loose spelling, and that a row that could be moved is. So are the reason for turning
a row away, the entrants' order, both kinds of warning, which classes are called thin, and that a
fold isn't counted as a move.

Generated histories are compared with a slow model, from the files' text to the printed tables,
advice and lineup. They have up to three quilters and four divisions, with shared and paid work,
ties, thin classes, folds, classes for several divisions, and renamed, new and old quilts. The
warnings have a model of their own, and generated lists of makers go through every column and
option. A script runs each command on 100,000 quilts, 300,000 ribbons and 5,000 entries, which takes
about a second and 250 MB, and folds 5,000 classes into one, which takes two. Another adds the
library to a new project and calls it.

## Limits
- Nothing can tell that two spellings are one quilter. A name that isn't on record is a new
  beginner.
- A semicolon always separates former names. `Stars; Stripes` becomes two, so the quilt keeps its
  record, but isn't found, or warned of, by that whole name.
- A quilt that returns with a new id, a new name and new makers can't be recognized.
- A lineup prints every warning, and every id of a name that's ambiguous. So thousands of entrants
  that all look alike make a report of millions of lines.

NOTES.md has the rest of the rules.

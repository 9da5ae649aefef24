# Notes

## Open questions for the judges
None.

## Rules that must always hold
1. A win in a class with too few entrants never moves anybody up.
2. A shared quilt enters at the level of its most advanced maker for the skill being judged, so a
   beginners' class is never offered to a quilt on which someone more advanced did that work.
3. Renaming a quilt never clears its record.
4. A win goes once to each person who did the work that was judged, and to nobody else.
5. A quilt that has won too much or grown too old is offered no class.
6. What we say one more ribbon would change is what it does change.
7. In a list, makers joined by a comma, `&`, `+`, `/` or `and` are never read as one quilter.
8. The table never shows wins left for a quilt, without a warning, when it shares a name and a maker
   with another.
9. Under accepted rules, some quilter could reach each division.
10. Each row of a lineup is either placed once or turned away with a reason, and a quilt is placed
    only in a class that `entry` shows as open to it, even if it was moved or folded there.
11. A class's size in a lineup counts each quilt that's in it after folding once, and nothing else.
12. What a lineup says a win would change is what recording that win, at that class's size, does
    change.
13. Folding loses no entrant, and lists none twice in a skill.
14. Rules with no `fold_into` fold nothing: each quilt stays where its row was placed.
15. In a list of makers, none of the stand-ins that README.md names is ever read as a quilter.
16. No row is lost to ditto marks or zero bytes without a refusal.

## Other rules
- Wins never lapse, the count doesn't restart after a promotion, and a win counts whichever
  division's class it came from. So a beginner who wins as part of an advanced team is credited with
  a whole win.
- A promotion takes effect at once. A ribbon from earlier in the fair's year counts.
- Paid work moves only the maker who was paid, in that skill alone, and for good.
- A class judges one skill. A Best of Show ribbon has to be recorded under one, or left out.
- A name that isn't on record is a new beginner.
- Names and ids match whatever their case, their spacing, or the style of a hyphen, an apostrophe or
  a quotation mark. Characters that can't be seen are ignored. Two quilters with the same name need
  different spellings, and two quilts can't have ids that match, such as `Q-1` and `Q - 1`.
- A quotation mark matches an apostrophe, so the spaces beside one don't count either. Nor do those
  beside a wide, small or ideographic full stop, though that mark doesn't match a plain `.`.
- `standings` is in order of name as it's printed, and every space counts for that.
- Only a semicolon separates names in a cell or an option. A line break or a tab with no semicolon
  beside it is refused, since it could be between two names or inside one.
- `and` joins makers where spaces or the name's ends set it off, whatever its case and any unseen
  characters. The wide and small styles of the joining marks, such as `＆`, are refused too.
- Any numeral, such as `Ⅳ`, counts as a digit in a maker's name. A joining mark with no letter or
  digit, such as a lone `/`, is refused as a stand-in.
- Someone who is listed twice for a skill on a quilt is one maker, and is paid if either says so.
- A quilt that has won too much and is also too old is reported as having won too much.
- A ribbon is refused if nobody is listed for the skill that it judged. A quilt that was finished
  after the rules' year is refused too.
- A ribbon is refused if it's from before its quilt was finished, or after the rules' year.
- The ribbons of one class, at one fair in one year, have to agree on its skill and size, and can't
  outnumber its entrants. A quilt takes at most one of them. Quilts may tie, and each gets the win.
- A past ribbon counts even if today's rules would have turned its quilt away.
- A quilt is offered only the classes that list its division. To let quilters enter above theirs,
  list the lower divisions in the class too. It's offered none in a skill that nobody did.
- The first bad row or unknown rule stops the run, and nothing is reported from the rest. Extra
  columns and empty rows are ignored, but no two columns may have the same heading.
- Unseen characters after a ditto mark are set aside as spaces are, and a lone CR is a line break.
- A zero byte is reported at the first line of its row, even if it cuts a character in two. A file
  that stops being UTF-8 earlier, as one in UTF-16 does, is one that can't be read.
- A skill is written in lower case, and a class spells its divisions exactly as the rules do.
- Rules that would leave a division for paid work alone empty are refused with the names of the
  lowest such division and of the next one above it that takes paid work.
- A name in a `paid_for_` column has to be among that skill's makers too.
- A warning that a quilt may be another changes neither its classes nor the exit code. A maker in
  common counts whichever skill they did on each.
- `entry` tries what it's given as an id before it tries it as a name. It refuses a name that
  several quilts have had.
- In entries.csv, a quilt is found as `entry` finds it. A class is the one with that exact spelling,
  or else the only one that matches as names do. If several match and none exactly, the row is told
  that no class is called that.
- A quilt may enter once in each skill. A row that was turned away doesn't use that up.
- A row whose class isn't open to its quilt may be moved either up or down.
- A row of entries.csv that can't be placed doesn't stop the rest or change the exit code, but a
  malformed one stops the run, as in the other files. A row that spans lines has its first's number.
- A `fold_into` is the exact name of another class in the same skill, which has no `fold_into` and
  lists every division that this one does. Any other stops every command. A `null` is no setting.
- Once all the rows are placed, each thin class with a `fold_into` is folded whole, even if the
  other class is empty or stays thin.
- A line about a row names the class that its quilt was in before folding. A fold isn't a move.
- The lineup spells ids and classes as they're on record, unless it couldn't find them.
- The lineup asks whether a maker is new only on a quilt with no ribbon, of any place or skill.
  Every other quilt on record counts as listing a name, even if it's retired or wasn't entered.
- Each forecast in a lineup is for that win alone, and warnings change no placing.
- The lineup's counts and line numbers are plain digits, as in `1200 entrants`.

# Notes

## Open questions for the judges
None.

## Rules that must always hold
1. A win in a class with too few entrants never moves anybody up.
2. A shared quilt enters at the level of its most advanced maker for the skill being judged, so a
   beginners' class is never offered to a quilt on which someone more advanced did that work.
3. Renaming a quilt never clears its record.
4. A win goes once to each person who did the work that was judged, and to nobody else.
5. A quilt that has won too much or grown too old is offered no class.
6. What we say a win would change, for one quilt or in a lineup, is what recording that win, in a
   class of that size, does change.
7. In a list of makers, neither a stand-in that README.md names, nor makers joined by a comma, `&`,
   `+`, `/` or `and`, are ever read as one quilter.
8. The table never shows wins left for a quilt, without a warning, when it shares a name and a maker
   with another.
9. Under accepted rules, some quilter could reach each division.
10. Each row of a lineup is either placed once or turned away with a reason. Even after a move or a
    fold, each placed quilt is in one class of that skill, which `entry` shows as open to it, and a
    class's size counts each of its quilts once, and nothing else.
11. No row is lost to ditto marks or zero bytes without a refusal.

## Other rules

### Wins and classes
- A win counts whichever division's class it came from, and the count doesn't restart after a
  promotion. So a beginner who wins as part of an advanced team is credited with a whole win.
- A promotion takes effect at once. A ribbon from earlier in the fair's year counts.
- A past ribbon counts even if today's rules would have turned its quilt away.
- Quilts may tie, and each gets the win.
- A class judges one skill. A Best of Show ribbon has to be recorded under one, or left out.
- A quilt is offered no class in a skill that nobody did.
- Someone who is listed twice for a skill on a quilt is one maker, and is paid if either says so.
- A quilt that has won too much and is also too old is reported as having won too much.

### Names
- Names and ids match whatever the number and kind of their spaces, or the style of a hyphen, an
  apostrophe or a quotation mark. Characters that can't be seen are ignored. Two quilters with the
  same name need different spellings, and two quilts can't have ids that match, such as `Q-1` and
  `Q - 1`.
- A quotation mark matches an apostrophe, so the spaces beside one don't count either. A wide, small
  or ideographic full stop doesn't match a plain `.`.
- A line break or a tab in a list of names is refused unless a semicolon is beside it, since it
  could be between two names or inside one.
- `and` joins makers where spaces or the name's ends set it off, whatever its case and any unseen
  characters. The wide and small styles of the joining marks, such as `＆`, are refused too.
- Any numeral, such as `Ⅳ`, counts as a digit in a maker's name. A joining mark with no letter or
  digit, such as a lone `/`, is refused as a stand-in.

### Reading the records
- The first bad row or unknown rule stops the run, and nothing is reported from the rest. That
  includes a malformed row of entries.csv. A row that spans lines has its first line's number.
- Extra columns are ignored, but no two columns may have the same heading.
- An empty row with no quotation marks is ignored on any line. One with quoted cells is ignored only
  if it's below the header and has as many cells as the header. Otherwise it's refused.
- Unseen characters after a ditto mark are set aside as spaces are, and a lone CR is a line break.
- A zero byte is reported at the first line of its row, even if it cuts a character in two. A file
  that stops being UTF-8 earlier, as one in UTF-16 does, is one that can't be read.
- A skill is written in lower case, and a class spells its divisions exactly as the rules do. A
  `fold_into` of `null` is no setting.
- Rules that would leave a division for paid work alone empty are refused with the names of the
  lowest such division and of the next one above it that takes paid work.
- A name in a `paid_for_` column is refused unless it's among that skill's makers too.

### The lineup
- In entries.csv, a quilt is found as `entry` finds it. A class is the one with that exact spelling,
  or else the only one that matches as names do. If several match and none exactly, the row is told
  that no class is called that.
- A row that's turned away doesn't stop the rest, or use up its quilt's one entry in that skill.
- A row whose class isn't open to its quilt may be moved either up or down.
- A thin class is folded even if the class that it goes into is empty.
- A line about a row names the class that its quilt was in before folding.
- The lineup spells ids and classes as they're on record, unless it couldn't find them. Its counts
  and line numbers are plain digits, as in `1200 entrants`.

### Warnings and printing
- A warning changes no quilt's classes or placing, nor the exit code. A maker in common counts
  whichever skill they did on each quilt.
- The lineup asks whether a maker is new only on a quilt with no ribbon, of any place or skill.
  Every other quilt on record counts as listing a name, even if it's retired or wasn't entered.
- `standings` is in order of name as it's printed, and every space counts for that.
- The five reports leave out the direction marks that come along when a name is pasted: U+061C,
  U+200E, U+200F, U+202A to U+202E, and U+2066 to U+2069. A control character prints as U+FFFD.

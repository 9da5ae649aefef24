# Reviews

## 2027-01-09, of fc31d59
One small bug was found. None was found in promotion, retirement, placing or folding. The inputs
below start from example/.

### What was tried
- 3,000 generated fairs, with 1,187 folded quilts. Each printed lineup matched a separate model,
  line for line.
- Files with a byte-order mark, other line ends and encodings, stray quotes, repeated headings, odd
  names and the largest numbers. Files that were doubled, cut short or reached through a link.
- 100,000 entrants in one class, 100,000 ribbons on one quilt, and a quilt with 20,000 makers or
  50,000 former names. No command took over a second on these.
- The library from another project, with a three-way tie, renaming and a fold.

### Bugs
1. **An empty row stops the run if its cells are quoted.** Put the line `"","","","","","",""` above
   the header of ribbons.csv, as an export that quotes every cell does for a blank first row.
   - Right answer: the usual report. NOTES.md says that empty rows are ignored, and `,,,,,,` is
     ignored there.
   - What happened: `standings` exits with 1, and says
     `ribbons.csv: line 1: no column is called year`. quilts.csv and entries.csv do the same.
   - A last line of just `""` is refused too, in ribbons.csv or entries.csv, with `a row has a
     different number of cells than the header`. No wrong answer is given in either case.

### For the owner to decide
Each of these was seen, and could hurt a user, but is documented or could be what you want. The
first six give no warning.

1. **Ditto marks lose a ribbon.** Add these rows to ribbons.csv:

       2026,State Fair,Beginner piecing,piecing,8,2,Q3
       2026,",Intermediate piecing,piecing,8,1,Q4
       2026,",Professional stitching,stitching,6,2,Q3

   By the rules of CSV, the last two are one row, whose fair's name spans two lines. Q4's win is
   lost, so Ann Lee stays Intermediate and Bea Cho stays a Beginner. With `State Fair` written out,
   both move up. Should a line break in a fair or a class be refused?
2. **An advanced quilter can still be offered the beginners' class.** `new-entry Rose --finished
   2027 --pieced-by NAME` offers 101 for `Anne Lee`, `Ann Lee.`, `Ann Lee with Bea Cho`,
   `Ann Lee (and Bea Cho)` and `Ann Lee、Bea Cho`. The last two hold the word `and` and a kind of
   comma, which README.md seems to say are refused. Only `lineup` asks whether a name is new, and it
   doesn't once `Anne Lee` is on two quilts.
3. **A retired quilt can come back with the same piecer.** `new-entry "Fresh Start" --finished 2023
   --pieced-by "Ann Lee" --stitched-by "Flo Diaz"` is Q1 with a new name and stitcher, and gets 3
   wins left. So it does with Q1's own makers and 2024. README.md's limit speaks only of new makers.
   If Q1's former name is `Stars; Stripes`, it can return under that very name, with 2024.
4. **A ribbon counts twice if its fair is spelled two ways.** Adding
   `2021,Iowa State Fair,Beginner piecing,piecing,9,1,Q2` makes Bea Cho Intermediate.
5. **A file that's cut short can credit another quilt.** If the last row of ribbons.csv was for Q41
   and ends at `Q4`, with no line end, Q4's makers get the win.
6. **An id wins over a name.** If one quilt has the id 1776 and another is called 1776, a row of
   entries.csv for `1776` places the first. Only the title in the report shows it.
7. **One quilt under two ids can make a class contested.** Add `Rose,,2027,Bea Cho,,,` as both Q5
   and Q6, and enter them with Q3 in 101. Both get a warning, but the class has 3 entrants, and a
   win would move Bea Cho up.
8. **Folding upward changes other rows** (the open question in NOTES.md). Giving 102
   `"fold_into": "103 Master piecing"` stops every command until 103 lists Intermediate. Once it
   does, line 3 of entries.csv, which was moved to 102, is turned away with `has to choose`.
9. **Two classes may be called `Open` and `OPEN`,** one in each skill. But ribbons.csv takes them
   for one class, and refuses their results from one fair.
10. **A shared stitcher and a common title swamp the lineup.** With 100,000 quilts, 20 stitchers and
    a third of the quilts called Untitled, 5,000 entries print 196 MB, nearly all of it warnings.
11. **A record can't be a link to a file outside its folder,** as when several years share one
    ribbons.csv. The command says `access is denied`, after advice on editing package.stet. A link
    to the whole folder works.

## 2027-01-09, a second review, of 84402b5
Three small bugs were found, all in reading or printing text. None was found in the rules. The code
is as it was for the review above, so that review's findings stand and aren't repeated. The inputs
below start from example/.

### What was tried
- The four commands that the first review's model left out: `standings`, `quilts`, `entry` and
  `new-entry`. On 1,500 generated histories, with up to seven divisions and seven quilters, shuffled
  columns and notes that span lines, all 6,000 reports matched a separate model, spacing aside.
- Files with zeroed blocks, placeholders for makers, odd numbers, mistakes in rules.json, names in
  other alphabets and with pasted marks, wrong command lines, and rules that change between years.
- A million empty rows, 16,384 columns, and 100,000 quilts of 13 makers each, all entered in 500
  classes, most with a `fold_into`. The slowest run was that lineup, at about four seconds.
- README.md's sample from another project, a copied ledger, and renaming a quilt back.

### Bugs
1. **Rows that a crash has zeroed can be lost without warning.** Overwrite 104 bytes of ribbons.csv
   with zeros, from inside line 4's fair to inside line 6's:

       dd if=/dev/zero of=ribbons.csv bs=1 seek=152 count=104 conv=notrunc

   - Right answer: exit with 1, naming ribbons.csv. NOTES.md says that a bad row stops the run, and
     zeros on a line of their own are refused, as the test "rows that a crash has zeroed aren't an
     empty row" requires. Unseen characters in a name are ignored, but these stand for lost rows.
   - What happened: `standings` exits with 0. Two of Q1's wins are gone, and Ann Lee is a Beginner
     in piecing, with 1 win in place of 3.
   - Zeros after the last id, with no line end before them, are accepted too. In a file of 10,000
     ribbons, zeroing one block of 4,096 bytes gave wrong standings and exit code 0 for 27 of the
     135 blocks tried. It takes a damaged file, so it should be rare.
2. **A name with a dotless ı doesn't match its own capitals.** In quilts.csv, change each `Ann Lee`
   to `Ayşe Yıldız`. Run `new-entry Rose --finished 2027 --pieced-by "AYŞE YILDIZ"`.
   - Right answer: 102 Intermediate piecing. NOTES.md says that names match whatever their case. Its
     exceptions are accents and the dot of an İ, and these two spellings differ in neither.
   - What happened: she's a new quilter, and is offered 101 Beginner piecing, with no warning.
     `Strauß` and `STRAUSS` do match.
3. **An unseen direction mark is printed as �.** In Q4's row of quilts.csv, put U+200E, as comes
   along with a pasted name, after `Q4`, `Two Sisters` and `Ann Lee`.
   - Right answer: the names as they look. NOTES.md says that unseen characters are ignored, and
     `quilts` prints this row cleanly.
   - What happened: `entry Q4` prints `Two Sisters�` and `Ann Lee� moves up`, and `lineup` prints
     `Q4�, Two Sisters` and `the division of Ann Lee�`. The answers are otherwise right.

### For the owner to decide
Each of these was seen, and is documented or could be what you want. None is refused.

1. **A placeholder is a quilter.** `same`, `self`, `unknown`, `none` and `-` are all taken for names.
   - `Q5,Rose,,2027,Dot Meyer,same,,` is offered 201 Beginner stitching, though Dot Meyer is a
     Professional. So is a quilt stitched by `Ann Lee (paid)`.
   - Once two unrelated quilts stitched by `unknown` have won, a third enters as Intermediate.
   - `--stitched-by "Bea Cho" --paid-stitcher no` enters as Professional, `the division of no`.
   - With `-` for each empty former name and stitcher, every quilt is a lookalike of every other.
     300 entries against 3,000 quilts print 70 MB.
2. **This year's rules judge all past ribbons again.** Lowering `min_entrants` to 2 makes Bea Cho
   Intermediate in stitching, for two wins that were thin when she took them. Raising it to 12 sends
   Ann Lee back to Beginner. With 7, and `thin_wins_retire` false, the retired Q1 may enter again.
   Should a ribbon be judged by the rules of its own year?
3. **Spacing beside a mark makes a new beginner.** `A.B. Lee` isn't `A. B. Lee`, and `Ann Lee - Day`
   isn't `Ann Lee-Day`. Nor does the wide `Ａｎｎ Ｌｅｅ` match `Ann Lee`. NOTES.md says that spacing
   doesn't matter, and its only exception is `De Vries`.
4. **A folded quilt's win counts twice if it's recorded under both classes.** Add Q4's first place
   at the 2026 State Fair as both `102 Intermediate piecing`, of 1, and `103 Master piecing`, of 3.
   Q4 retires a win early. `lineup` allows a quilt one class in a skill, but ribbons.csv allows more.
5. **A quilter can move up by beating only herself.** Three quilts pieced by Bea Cho alone make 101
   contested, and a win for any of them makes her Intermediate. Should entrants be counted by maker?

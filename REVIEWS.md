# Reviews

## 2027-01-09, of fc31d59
One small bug was found. None was found in promotion, retirement, placing or folding. The inputs
below start from example/.

### What was tried
- 3,000 generated fairs, with 1,187 folded quilts. Each printed lineup matched a separate model,
  line for line.
- Files with a byte-order mark, other line ends and encodings, stray quotes, repeated headings, odd
  names and the largest numbers. Files that were doubled, cut short or reached through a link.
- 100,000 entrants in one class, 100,000 ribbons on one quilt, and a quilt with 20,000 makers or
  50,000 former names. No command took over a second on these.
- The library from another project, with a three-way tie, renaming and a fold.

### Bugs
1. **An empty row stops the run if its cells are quoted.** Put the line `"","","","","","",""` above
   the header of ribbons.csv, as an export that quotes every cell does for a blank first row.
   - Right answer: the usual report. NOTES.md says that empty rows are ignored, and `,,,,,,` is
     ignored there.
   - What happened: `standings` exits with 1, and says
     `ribbons.csv: line 1: no column is called year`. quilts.csv and entries.csv do the same.
   - A last line of just `""` is refused too, in ribbons.csv or entries.csv, with `a row has a
     different number of cells than the header`. No wrong answer is given in either case.

### For the owner to decide
Each of these was seen, and could hurt a user, but is documented or could be what you want. The
first six give no warning.

1. **Ditto marks lose a ribbon.** Add these rows to ribbons.csv:

       2026,State Fair,Beginner piecing,piecing,8,2,Q3
       2026,",Intermediate piecing,piecing,8,1,Q4
       2026,",Professional stitching,stitching,6,2,Q3

   By the rules of CSV, the last two are one row, whose fair's name spans two lines. Q4's win is
   lost, so Ann Lee stays Intermediate and Bea Cho stays a Beginner. With `State Fair` written out,
   both move up. Should a line break in a fair or a class be refused?
2. **An advanced quilter can still be offered the beginners' class.** `new-entry Rose --finished
   2027 --pieced-by NAME` offers 101 for `Anne Lee`, `Ann Lee.`, `Ann Lee with Bea Cho`,
   `Ann Lee (and Bea Cho)` and `Ann Lee、Bea Cho`. The last two hold the word `and` and a kind of
   comma, which README.md seems to say are refused. Only `lineup` asks whether a name is new, and it
   doesn't once `Anne Lee` is on two quilts.
3. **A retired quilt can come back with the same piecer.** `new-entry "Fresh Start" --finished 2023
   --pieced-by "Ann Lee" --stitched-by "Flo Diaz"` is Q1 with a new name and stitcher, and gets 3
   wins left. So it does with Q1's own makers and 2024. README.md's limit speaks only of new makers.
   If Q1's former name is `Stars; Stripes`, it can return under that very name, with 2024.
4. **A ribbon counts twice if its fair is spelled two ways.** Adding
   `2021,Iowa State Fair,Beginner piecing,piecing,9,1,Q2` makes Bea Cho Intermediate.
5. **A file that's cut short can credit another quilt.** If the last row of ribbons.csv was for Q41
   and ends at `Q4`, with no line end, Q4's makers get the win.
6. **An id wins over a name.** If one quilt has the id 1776 and another is called 1776, a row of
   entries.csv for `1776` places the first. Only the title in the report shows it.
7. **One quilt under two ids can make a class contested.** Add `Rose,,2027,Bea Cho,,,` as both Q5
   and Q6, and enter them with Q3 in 101. Both get a warning, but the class has 3 entrants, and a
   win would move Bea Cho up.
8. **Folding upward changes other rows** (the open question in NOTES.md). Giving 102
   `"fold_into": "103 Master piecing"` stops every command until 103 lists Intermediate. Once it
   does, line 3 of entries.csv, which was moved to 102, is turned away with `has to choose`.
9. **Two classes may be called `Open` and `OPEN`,** one in each skill. But ribbons.csv takes them
   for one class, and refuses their results from one fair.
10. **A shared stitcher and a common title swamp the lineup.** With 100,000 quilts, 20 stitchers and
    a third of the quilts called Untitled, 5,000 entries print 196 MB, nearly all of it warnings.
11. **A record can't be a link to a file outside its folder,** as when several years share one
    ribbons.csv. The command says `access is denied`, after advice on editing package.stet. A link
    to the whole folder works.

#!/bin/sh
# Runs each command on far more history than a state has: 100,000 quilts by 20,000 quilters, with
# 300,000 ribbons, and 5,000 entries.
set -eu

folder=$(mktemp -d)
trap 'rm -rf "$folder"' EXIT
cd "$folder"

cat > rules.json <<'END'
{
  "year": 2027,
  "divisions": [{ "name": "Beginner" }, { "name": "Master", "wins": 6 }],
  "classes": [{ "name": "Novices", "skill": "piecing", "divisions": ["Beginner"] }],
  "winning_places": 1, "min_entrants": 3,
  "retire_after_wins": 4, "thin_wins_retire": true, "max_age": 50
}
END

# Each quilter pieces five quilts and stitches five. Each quilt has one contested win in piecing, one
# thin win in piecing, and one contested win in stitching.
awk 'BEGIN {
  print "id,name,former_names,finished,pieced_by,stitched_by,paid_for_piecing,paid_for_stitching"
  for (i = 0; i < 100000; i++)
    printf "Q%d,Star %d,Rose %d,2000,Zoë %d,Zoë %d,,\n", i, i, i, i % 20000, (i + 1) % 20000
}' > quilts.csv
awk 'BEGIN {
  print "year,fair,class,skill,entrants,place,quilt"
  for (i = 0; i < 100000; i++) {
    printf "2001,State Fair,Class %d,piecing,9,1,Q%d\n", i, i
    printf "2002,State Fair,Class %d,piecing,2,1,Q%d\n", i, i
    printf "2003,State Fair,Class %d,stitching,9,1,Q%d\n", i, i
  }
}' > ribbons.csv

expect_lines() {
  count=$(grep -c -- "$2" out) || true
  [ "$count" = "$1" ] || { echo "expected $1 lines with '$2', but got $count"; exit 1; }
}

"$PROGRAM" . standings > out
expect_lines 20000 'piecing  *Beginner  *5  *5  1 win$'
expect_lines 20000 'stitching  *Beginner  *5  *0  1 win$'

"$PROGRAM" . quilts > out
expect_lines 100000 '1 win left, through 2050$'
expect_lines 0 'Check that'

"$PROGRAM" . entry 'Rose 99999' > out
expect_lines 1 '19999 moves up from Beginner to Master'
expect_lines 2 'The quilt retires'

"$PROGRAM" . new-entry Tulip --finished 2000 --pieced-by 'ZOË 7' --stitched-by 'Zoë 8' > out
expect_lines 1 'Open: Novices'
expect_lines 5 "Check that it isn't"

# The entries give an id, a name and a former name in turn. Each has four twins.
awk 'BEGIN {
  print "quilt,class"
  split("Q,Star ,Rose ", prefixes, ",")
  for (i = 0; i < 5000; i++) printf "%s%d,novices\n", prefixes[i % 3 + 1], 99999 - i * 19
}' > entries.csv
"$PROGRAM" . lineup > out
expect_lines 1 '^Novices: 5000 entrants$'
expect_lines 20000 "Check that it isn't"
expect_lines 5000 'moves up from Beginner to Master. The quilt retires.$'
expect_lines 1 '^5000 placed, 0 of them moved, 0 turned away.$'

# The table's warnings mustn't compare every pair, however many quilts share a name or a maker. All
# of these have had one name. The even ones share a maker too, and each odd one has its own.
awk 'BEGIN {
  print "id,name,former_names,finished,pieced_by,stitched_by,paid_for_piecing,paid_for_stitching"
  for (i = 0; i < 100000; i++)
    printf "Q%d,Star %d,Rose,2000,Zoë %d,Zoë %d,,\n", i, i, i, i % 2 * i
}' > quilts.csv
"$PROGRAM" . quilts > out
expect_lines 50000 '^Check that'
expect_lines 49999 "^Check that Q[0-9]*[02468] isn't Q0,"
expect_lines 1 "^Check that Q0 isn't Q2,"

# Nor must the lineup's. All have still had one name, and now the last 5,000 even ones are entered.
# Each has a stitcher of its own, and shares its piecer with one other quilt.
awk 'BEGIN {
  print "id,name,former_names,finished,pieced_by,stitched_by,paid_for_piecing,paid_for_stitching"
  for (i = 0; i < 100000; i++) printf "Q%d,Star %d,Rose,2000,Zoë %d,Ann %d,,\n", i, i, i / 2, i
}' > quilts.csv
awk 'BEGIN {
  print "quilt,class"
  for (i = 90000; i < 100000; i += 2) printf "Star %d,Novices\n", i
}' > entries.csv
"$PROGRAM" . lineup > out
expect_lines 5000 "Check that it isn't Q9[0-9]*[13579],"
expect_lines 5000 'Check that'

# Now all have one stitcher, and no two share a name or a piecer. None has a ribbon.
awk 'BEGIN {
  print "id,name,former_names,finished,pieced_by,stitched_by,paid_for_piecing,paid_for_stitching"
  for (i = 0; i < 100000; i++) printf "Q%d,Star %d,,2000,Zoë %d,Ann,,\n", i, i, i
}' > quilts.csv
echo year,fair,class,skill,entrants,place,quilt > ribbons.csv
"$PROGRAM" . lineup > out
expect_lines 5000 'Check that Zoë 9[0-9]* is new'
expect_lines 5000 'Check that'

# Each entrant asks for a class of its own, and all 5,000 fold into one.
awk 'BEGIN {
  print "{ \"year\": 2027, \"divisions\": [{ \"name\": \"Beginner\" }], \"classes\": ["
  rest = "\"skill\": \"piecing\", \"divisions\": [\"Beginner\"]"
  for (i = 0; i < 5000; i++) printf "{ \"name\": \"C%d\", %s, \"fold_into\": \"Open\" },\n", i, rest
  printf "{ \"name\": \"Open\", %s }], \"winning_places\": 1, \"min_entrants\": 3,\n", rest
  print "\"retire_after_wins\": 4, \"thin_wins_retire\": true, \"max_age\": 50 }"
}' > rules.json
awk 'BEGIN {
  print "quilt,class"
  for (i = 0; i < 5000; i++) printf "Q%d,C%d\n", i, i
}' > entries.csv
"$PROGRAM" . lineup > out
expect_lines 5000 '^C[0-9]*: 0 entrants$'
expect_lines 1 '^Open: 5000 entrants$'
expect_lines 5000 '^Folded Q\([0-9]*\) from C\1 into Open.$'
expect_lines 1 '^5000 placed, 0 of them moved, 0 turned away.$'

# Each division has one class, and all 1,000 fold into one. Every entrant asks for the top one's.
awk 'BEGIN {
  printf "{ \"year\": 2027, \"divisions\": [{ \"name\": \"D0\" }"
  for (i = 1; i < 1000; i++) printf ", { \"name\": \"D%d\", \"wins\": %d }", i, i
  print "], \"classes\": ["
  rest = "\"skill\": \"piecing\", \"divisions\": "
  for (i = 0; i < 1000; i++)
    printf "{ \"name\": \"C%d\", %s[\"D%d\"], \"fold_into\": \"Open\" },\n", i, rest, i
  printf "{ \"name\": \"Open\", %s[\"D0\"", rest
  for (i = 1; i < 1000; i++) printf ", \"D%d\"", i
  print "] }], \"winning_places\": 1, \"min_entrants\": 3,"
  print "\"retire_after_wins\": 4, \"thin_wins_retire\": true, \"max_age\": 50 }"
}' > rules.json
awk 'BEGIN {
  print "quilt,class"
  for (i = 0; i < 5000; i++) printf "Q%d,C999\n", i
}' > entries.csv
"$PROGRAM" . lineup > out
expect_lines 1 '^C0: 5000 entrants$'
expect_lines 1 '^5000 placed, 5000 of them moved, 0 turned away.$'

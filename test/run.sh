#!/bin/sh
# Tests the output and exit codes of the built program, $PROGRAM.
set -eu

folder=$(mktemp -d)
trap 'rm -rf "$folder"' EXIT
cd "$folder"

# Runs a command, saves what it prints in the files out and err, and checks its exit code.
expect_exit() {
  expected_code=$1
  shift
  code=0
  "$@" > out 2> err || code=$?
  if [ "$code" != "$expected_code" ]; then
    echo "$*: expected exit code $expected_code, but got $code: $(cat err)"
    exit 1
  fi
}

expect_text() {
  grep -qF -- "$2" "$1" || { echo "expected '$2' in $1, but got: $(cat "$1")"; exit 1; }
}

expect_exit 2 "$PROGRAM" missing standings
expect_text err 'no such file or folder'

expect_exit 0 "$PROGRAM" --help
expect_text out usage

# Output that can't be written isn't passed off as complete.
cat > rules.json <<'END'
{
  "year": 2027, "divisions": [{ "name": "Beginner" }], "classes": [], "winning_places": 1,
  "min_entrants": 3, "retire_after_wins": 3, "thin_wins_retire": true, "max_age": 5
}
END
echo id,name,former_names,finished,pieced_by,stitched_by,paid_for_piecing,paid_for_stitching \
  > quilts.csv
echo year,fair,class,skill,entrants,place,quilt > ribbons.csv
expect_exit 0 "$PROGRAM" . quilts
if [ -w /dev/full ]; then
  expect_exit 3 sh -c '"$PROGRAM" . quilts > /dev/full'
  expect_text err 'the output is incomplete'
fi

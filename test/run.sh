#!/bin/sh
# Tests the output and exit codes of the built program, $PROGRAM. It runs in an empty folder.
set -eu
examples=$(dirname "$0")/../examples

# Runs a command, saves what it prints in the files out and err, and checks its exit code.
expect_exit() {
  expected_code=$1
  shift
  code=0
  "$@" > out 2> err || code=$?
  if [ "$code" != "$expected_code" ]; then
    echo "$*: expected exit code $expected_code, but got $code: $(cat err)"
    exit 1
  fi
}

expect_text() {
  grep -qF -- "$2" "$1" || { echo "expected '$2' in $1, but got: $(cat "$1")"; exit 1; }
}

# README.md shows this booklet, and what verify prints for it.
expect_exit 1 "$PROGRAM" verify "$examples/first.txt"
cat "$examples/first.txt" out | while read -r line; do
  expect_text "$examples/../README.md" "$line"
done
expect_text out 'Built 1 of 2 pictures.'

expect_exit 1 "$PROGRAM" verify "$examples/tangram.txt"
expect_text out 'window: impossible'
expect_text out 'Built 5 of 6 pictures.'

# The published counts are 2 and 65, which leave out each solution's turns and mirror images.
expect_exit 0 "$PROGRAM" count "$examples/pentominoes.txt" 20x3
expect_text out '20x3: 8 solutions'
expect_exit 0 "$PROGRAM" count "$examples/pentominoes.txt" courtyard
expect_text out 'courtyard: 520 solutions'
expect_exit 0 "$PROGRAM" count "$examples/pentominoes.txt" 20x3 --distinct
expect_text out '20x3: 2 distinct solutions'
expect_exit 0 "$PROGRAM" count "$examples/pentominoes.txt" courtyard --distinct
expect_text out 'courtyard: 65 distinct solutions'

expect_exit 2 "$PROGRAM" verify missing
expect_text err 'no such file or folder'

# Output that's lost isn't an answer, and no search goes on after it.
to_full_disk() { timeout 20 "$PROGRAM" "$@" > /dev/full; }
cp "$examples/tangram.txt" "$examples/pentominoes.txt" .
for command in \
  'verify tangram.txt' \
  'survey pentominoes.txt' \
  'show tangram.txt' \
  'count tangram.txt fish --max-steps 0' \
  'hint tangram.txt window' \
  'check tangram.txt fish -' \
  'solve pentominoes.txt 10x6 --all'
do
  expect_exit 2 to_full_disk $command < /dev/null
  expect_text err 'standard output'
done

# A drawing doesn't replace a file that's piped in.
piped() { file=$1; shift; cat "$file" | "$PROGRAM" "$@" /dev/stdin --svg "$file"; }
echo 'large1 at 0,0' > mine.txt
for command in \
  'tangram.txt verify' \
  'mine.txt check tangram.txt square' \
  'mine.txt hint tangram.txt square --from'
do
  expect_exit 2 piped $command
  expect_text err "--svg would overwrite ${command%% *}"
  test ! -s out
done
cmp tangram.txt "$examples/tangram.txt"
expect_text mine.txt 'large1 at 0,0'

# Nor one that was empty at the start, and has become an arrangement since.
expect_exit 2 "$PROGRAM" solve tangram.txt fish --plain --svg out
expect_text err '--svg would overwrite out'
"$PROGRAM" check tangram.txt fish out > /dev/null

# A device or a pipe takes a drawing, even if it's a standard stream that leads to a file.
expect_exit 0 "$PROGRAM" count tangram.txt fish --svg /dev/null
"$PROGRAM" count tangram.txt fish --svg /dev/stdout | cat > out
expect_text out '</svg>'
echo 'earlier' > log
"$PROGRAM" count tangram.txt fish --svg /dev/stdout >> log
"$PROGRAM" count tangram.txt fish --svg /dev/stderr 2>> log > /dev/null
expect_text log 'earlier'
test "$(grep -c '</svg>' log)" = 2
mkfifo pipe
timeout 20 cat pipe > drawn &
expect_exit 0 "$PROGRAM" count tangram.txt fish --svg pipe
wait
expect_text drawn '</svg>'

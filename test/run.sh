#!/bin/sh
# Tests the output and exit codes of the built program, $PROGRAM. It runs in an empty folder.
set -eu

# Runs a command, saves what it prints in the files out and err, and checks its exit code.
expect_exit() {
  expected_code=$1
  shift
  code=0
  "$@" > out 2> err || code=$?
  if [ "$code" != "$expected_code" ]; then
    echo "$*: expected exit code $expected_code, but got $code: $(cat err)"
    exit 1
  fi
}

expect_text() {
  grep -qF -- "$2" "$1" || { echo "expected '$2' in $1, but got: $(cat "$1")"; exit 1; }
}

expect_exit 0 "$PROGRAM" init calendar.json
expect_text calendar.json '"entries": []'
expect_exit 2 "$PROGRAM" init calendar.json

# Names that aren't plain files are skipped, and a pipe doesn't hang the run.
mkdir pool
printf 'difficulty: easy\nab\n' > pool/plain.txt
printf 'difficulty: easy\nabc\n' > outside.txt
mkfifo pool/pipe.txt
ln -s nothing pool/dangling.txt
ln -s loop.txt pool/loop.txt
ln -s ../outside.txt pool/outside.txt
expect_exit 1 "$PROGRAM" extend calendar.json pool --from 2100-01-04 --days 2
expect_text out '2100-01-04 Mon  easy  plain.txt'
expect_text out '2100-01-05 Tue  easy  EMPTY'
for name in pipe dangling loop outside; do expect_text err "skipped $name.txt"; done

# A file outside the pool can be placed, by any path, and wherever the options stand.
expect_exit 0 "$PROGRAM" place --gap-days 1 calendar.json 2100-01-04 "$PWD/outside.txt"
expect_text out '2100-01-04: removed plain.txt'
expect_exit 0 "$PROGRAM" place calendar.json 2100-01-05 pool/outside.txt
expect_text out '2100-01-04: removed outside.txt'

# A pipe can be placed only under a name that ends in .txt. Any other isn't read, so it can't hang.
mkfifo unnamed
for file in /dev/stdin unnamed; do
  printf 'difficulty: hard\nabcd\n' | expect_exit 2 timeout 60 "$PROGRAM" place calendar.json 2100-01-06 $file
  expect_text err "puzzles: $file: a puzzle's name has to end in .txt"
done
ln -s /dev/stdin piped.TXT
printf 'difficulty: hard\nabcd\n' | expect_exit 0 "$PROGRAM" place calendar.json 2100-01-06 piped.TXT

cat calendar.json | expect_exit 0 "$PROGRAM" place /dev/stdin 2100-01-04 pool/plain.txt --dry-run --gap-days 1
expect_exit 0 "$PROGRAM" list calendar.json
expect_text out '2100-01-05 Tue  easy  outside.txt'
expect_exit 0 "$PROGRAM" withdraw calendar.json 2100-01-05
expect_text calendar.json '"withdrawn": ['

# Kiritimati is always a day or two ahead of Etc/GMT+12, whose machine mustn't fill the players' today.
expect_exit 0 "$PROGRAM" init zoned.json
today=$(TZ=LINT-14 date +%F)
expect_exit 1 env TZ=Etc/GMT+12 "$PROGRAM" extend zoned.json pool --time-zone Pacific/Kiritimati
expect_exit 2 env TZ=Etc/GMT+12 "$PROGRAM" place zoned.json "$today" outside.txt
expect_text err "$today has shipped"

expect_exit 0 "$PROGRAM" --help
expect_text out usage

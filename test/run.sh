#!/bin/sh
# Tests the output and exit codes of the built program, $PROGRAM. It runs in an empty folder.
set -eu

# Runs a command, saves what it prints in the files out and err, and checks its exit code.
expect_exit() {
  expected_code=$1
  shift
  code=0
  "$@" > out 2> err || code=$?
  if [ "$code" != "$expected_code" ]; then
    echo "$*: expected exit code $expected_code, but got $code: $(cat err)"
    exit 1
  fi
}

expect_text() {
  grep -qF -- "$2" "$1" || { echo "expected '$2' in $1, but got: $(cat "$1")"; exit 1; }
}

cat > songs.csv <<'END'
title,key,tempo,duration,energy,singer
Rocket,E,160,3:00,high,Ann
Candle,C#m,66,4:30,low,Bo
END
printf 'window: 7:00 to 8:00\ngap: 0:30\nopener: tempo >= 140\ncloser: any\n' > gig
expect_exit 0 "$PROGRAM" songs.csv gig
expect_text out 'Total 8:00'

expect_exit 3 sh -c '"$PROGRAM" songs.csv gig > /dev/full'

echo 'encore: any' >> gig
expect_exit 1 "$PROGRAM" songs.csv gig
expect_text err 'these 3 slots have only 2 songs'

expect_exit 2 "$PROGRAM" missing gig
expect_text err 'no such file or folder'

expect_exit 0 "$PROGRAM" --help
expect_text out usage

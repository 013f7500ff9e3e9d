#!/bin/sh
# Tests the output and exit codes of the built program, $PROGRAM. It runs in an empty folder.
set -eu

# Runs a command, saves what it prints in the files out and err, and checks its exit code.
expect_exit() {
  expected_code=$1
  shift
  code=0
  "$@" > out 2> err || code=$?
  if [ "$code" != "$expected_code" ]; then
    echo "$*: expected exit code $expected_code, but got $code: $(cat err)"
    exit 1
  fi
}

expect_text() {
  grep -qF -- "$2" "$1" || { echo "expected '$2' in $1, but got: $(cat "$1")"; exit 1; }
}

printf 'tag,status\n826000000000010,clear\n826000000000011,held\n' > monday.csv
expect_exit 0 "$PROGRAM" build monday.csv -o holds
expect_exit 0 "$PROGRAM" lookup holds '826 0000000 00010'
expect_text out '826000000000010 clear'
expect_exit 1 "$PROGRAM" lookup holds 826000000000011
expect_text out '826000000000011 held'

printf 'tag,status\n826000000000010,held\n826000000000011,held\n' > tuesday.csv
expect_exit 1 "$PROGRAM" check holds tuesday.csv
expect_exit 0 "$PROGRAM" diff holds tuesday.csv -o update
expect_exit 0 "$PROGRAM" apply holds update
expect_exit 0 "$PROGRAM" check holds tuesday.csv
expect_exit 1 "$PROGRAM" apply holds update
expect_text err 'already applied'

# A scanner gets each answer while its pipe is still open, from the file as it is then.
mkfifo scans answers
timeout 20 "$PROGRAM" lookup holds < scans > answers &
exec 3> scans 4< answers
echo 826000000000010 >&3
read -r answer <&4
[ "$answer" = '826000000000010 held' ]
expect_exit 0 "$PROGRAM" build monday.csv -o holds
echo 826000000000010 >&3
read -r answer <&4
[ "$answer" = '826000000000010 clear' ]
exec 3>&-
wait

# An edition that comes through a pipe can only be read once.
echo 826000000000010 > scanned
cat holds | expect_exit 0 "$PROGRAM" lookup /dev/fd/5 5<&0 < scanned
expect_text out '826000000000010 clear'

expect_exit 2 "$PROGRAM" build - -o monday.csv < monday.csv
expect_text monday.csv '826000000000011,held'

# A pipe isn't a file that can be replaced whole, and would get the summary line too.
for command in 'build tuesday.csv' 'diff holds tuesday.csv'; do
  { "$PROGRAM" $command -o /dev/stdout 2> err || echo "exit code $?"; } | cat > out
  echo 'exit code 2' | cmp - out
done

expect_exit 2 "$PROGRAM" lookup missing 826000000000011
expect_text err 'no such file or folder'

expect_exit 0 "$PROGRAM" --help
expect_text out usage

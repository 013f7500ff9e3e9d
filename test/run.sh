#!/bin/sh
# Tests the output and exit codes of the built program.
set -eu
. "$(dirname "$0")/helpers.sh"

printf 'tag,status\n826000000000010,clear\n826000000000011,held\n' > monday.csv
expect_exit 0 'tagfilter build monday.csv -o holds'
expect_exit 0 'tagfilter lookup holds "826 0000000 00010"'
expect_lines out '826000000000010 clear'
expect_exit 1 'tagfilter lookup holds 826000000000011'
expect_lines out '826000000000011 held'

printf 'tag,status\n826000000000010,held\n826000000000011,held\n' > tuesday.csv
expect_exit 1 'tagfilter check holds tuesday.csv'
expect_exit 0 'tagfilter diff holds tuesday.csv -o update'
expect_exit 0 'tagfilter apply holds update'
expect_exit 0 'tagfilter check holds tuesday.csv'
expect_exit 1 'tagfilter apply holds update'
expect_match err 'already applied'

# A scanner gets each answer while its pipe is still open, from the file as it is then.
mkfifo scans answers
timeout 20 tagfilter lookup holds < scans > answers &
exec 3> scans 4< answers
expect_scan 826000000000010 held
expect_exit 0 'tagfilter build monday.csv -o holds'
expect_scan 826000000000010 clear
exec 3>&-
wait

# An edition that comes through a pipe can only be read once.
echo 826000000000010 > scanned
expect_exit 0 'cat holds | tagfilter lookup /dev/fd/5 5<&0 < scanned'
expect_lines out '826000000000010 clear'

expect_exit 2 'tagfilter build - -o monday.csv < monday.csv'
expect_match monday.csv '826000000000011,held'

# A pipe isn't a file that can be replaced whole, and would get the summary line too.
for command in 'build tuesday.csv' 'diff holds tuesday.csv'; do
  expect_exit 0 "{ tagfilter $command -o /dev/stdout || echo \"exit code \$?\"; } | cat"
  expect_lines out 'exit code 2'
done

expect_exit 2 'tagfilter lookup missing 826000000000011'
expect_match err 'no such file or folder'

expect_exit 0 'tagfilter --help'
expect_match out usage

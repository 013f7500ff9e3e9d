#!/bin/sh
# Whatever its answers were, tagfilter says so and exits with 101 if its standard output is lost.
set -eu
. "$(dirname "$0")/helpers.sh"

clear=826012345600001
held=826012345600002
printf 'tag,status\n%s,clear\n%s,held\n' $clear $held > register
printf 'tag,status\n%s,held\n' $clear > later
tagfilter build register -o holds --quiet
tagfilter diff holds later -o update --quiet
head -c $(($(wc -c < holds) - 1)) holds > cut
{ yes $clear | head -100; echo $held; } > scans

expect_lost() {
  expect_exit 101 "$1"
  expect_match err 'standard output'
}

expect_silent() {
  expect_exit "$1" "$2"
  expect_lines out
  expect_lines err
}

# The disk fills part of the way through the answers.
expect_lost 'ulimit -f 1; tagfilter lookup holds < scans > answers'

for sink in '> /dev/full' '>&-' '1< register'; do
  cp holds next
  for command in "lookup holds $clear" "lookup holds $held" 'lookup holds x' \
    'lookup holds < scans' "lookup --spare holds cut $held" 'check holds register' \
    'check holds later' 'info holds' 'info cut' 'info update' 'build register -o new' \
    'diff holds later -o update' 'apply next update' --help; do
    expect_lost "tagfilter $command $sink"
  done

  # A command that prints nothing has lost nothing.
  expect_silent 0 "tagfilter build register -o new --quiet $sink"
  expect_exit 1 "tagfilter apply next update $sink"
  expect_match err 'already applied'
done

# A running lookup stops, whether its scanner goes on or falls silent with its pipe still open.
mkfifo scanner
for tag in $clear $held; do
  expect_lost "yes $tag 2> /dev/null | tagfilter lookup holds > /dev/full"
  expect_lost "exec 3<> scanner; echo $tag >&3; tagfilter lookup holds <&3 > /dev/full"
done

# A closed pipe ends it quietly, even where its signal is ignored.
mkfifo pipe
for signal in - "''"; do
  closed="trap $signal PIPE; exec 3<> pipe > pipe 3<&-"
  for command in "lookup holds $clear" 'lookup holds < scans' 'check holds later'; do
    expect_silent 141 "$closed; tagfilter $command"
  done
done

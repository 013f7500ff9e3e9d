#!/bin/sh
# Whatever its answers were, $PROGRAM says so and exits with 101 if its standard output is lost.
set -eu

clear=826012345600001
held=826012345600002
printf 'tag,status\n%s,clear\n%s,held\n' $clear $held > register
printf 'tag,status\n%s,held\n' $clear > later
"$PROGRAM" build register -o holds --quiet
"$PROGRAM" diff holds later -o update --quiet
head -c $(($(wc -c < holds) - 1)) holds > cut
{ yes $clear | head -100; echo $held; } > scans

# Runs a line of shell, and checks its exit code and what it prints on standard error.
try() {
  code=0
  said=$(timeout 20 sh -c "$3" 2>&1) || code=$?
  case "$code $said" in
    "$1 "$2) ;;
    *) echo "$3: expected exit code $1 and '$2', but got $code and '$said'"; exit 1 ;;
  esac
}

lost='*standard output*'

# The disk fills part of the way through the answers.
try 101 "$lost" 'ulimit -f 1; "$PROGRAM" lookup holds < scans > answers'

for sink in '> /dev/full' '>&-' '1< register'; do
  cp holds next
  for command in "lookup holds $clear" "lookup holds $held" 'lookup holds x' \
    'lookup holds < scans' "lookup --spare holds cut $held" 'check holds register' \
    'check holds later' 'info holds' 'info cut' 'info update' 'build register -o new' \
    'diff holds later -o update' 'apply next update' --help; do
    try 101 "$lost" "\"\$PROGRAM\" $command $sink"
  done

  # A command that prints nothing has lost nothing.
  try 0 '' "\"\$PROGRAM\" build register -o new --quiet $sink"
  try 1 '*already applied*' "\"\$PROGRAM\" apply next update $sink"
done

# A running lookup stops, whether its scanner goes on or falls silent with its pipe still open.
mkfifo scanner
for tag in $clear $held; do
  try 101 "$lost" "yes $tag 2> /dev/null | \"\$PROGRAM\" lookup holds > /dev/full"
  try 101 "$lost" "exec 3<> scanner; echo $tag >&3; \"\$PROGRAM\" lookup holds <&3 > /dev/full"
done

# A closed pipe ends it quietly, even where its signal is ignored.
mkfifo pipe
for signal in - "''"; do
  closed="trap $signal PIPE; exec 3<> pipe > pipe 3<&-"
  for command in "lookup holds $clear" 'lookup holds < scans' 'check holds later'; do
    try 141 '' "$closed; \"\$PROGRAM\" $command"
  done
done

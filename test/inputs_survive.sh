#!/bin/sh
# However an input and --out are named, $PROGRAM refuses to save over the input.
set -eu

mkdir kept
printf 'tag,status\n826000000000010,clear\n826000000000011,held\n' > kept/register
printf 'herd\n8260\n' > kept/herds
"$PROGRAM" build kept/register -o kept/holds > /dev/null

# Runs a command line on new copies of the files, and checks its exit code and that they survive.
# A refusal has to be for overwriting an input, unless another reason is given.
try() {
  reason=${3:-'would overwrite (the|standard) input'}
  rm -rf work && mkdir work && cd work
  for name in register holds herds; do
    cp "../kept/$name" .
    ln "$name" "$name.hard"
    ln -s "$name" "$name.soft"
  done
  cp register copied
  : > empty

  code=0
  sh -c "\"\$PROGRAM\" $2" > ../printed 2>&1 || code=$?
  cd ..
  [ "$code" = "$1" ] || { echo "$2: expected exit code $1, but got $code: $(cat printed)"; exit 1; }
  [ "$code" = 0 ] || grep -Eq "$reason" printed || { echo "$2: $(cat printed)"; exit 1; }
  cmp kept/register work/register
  cmp kept/holds work/holds
  cmp kept/herds work/herds
}

for command in build 'diff holds'; do
  for source in register ./register register.hard register.soft '- < register' \
    '- < register.soft' '/dev/stdin < register' '/dev/fd/3 3< register'; do
    for out in register ../work/register register.hard register.soft; do
      try 2 "$command $source -o $out"
    done
    try 2 "$command $source -o copied" "which isn't an"
    try 0 "$command $source -o empty"
    try 0 "$command $source -o new"
  done
done

for edition in holds holds.hard holds.soft '/dev/fd/3 3< holds'; do
  for out in holds ../work/holds holds.hard holds.soft; do
    try 2 "diff $edition register -o $out"
  done
done

for command in build 'diff holds'; do
  for list in herds herds.hard herds.soft '/dev/stdin < herds' '/dev/fd/3 3< herds'; do
    for out in herds ../work/herds herds.hard herds.soft; do
      try 2 "$command register -o $out --herds $list"
    done
    try 0 "$command register -o new --herds $list"
  done
done

# A register survives even where the command can't tell that it's the input.
{ echo 2; cat kept/register; } > kept/export
for command in build 'diff kept/holds'; do
  for line in "{ read -r n; \"\$PROGRAM\" $command - --rows \$n -o export; } < export" \
    "tail -n +2 export | \"\$PROGRAM\" $command - -o export"; do
    cp kept/export export
    code=0
    sh -c "$line" 2> printed || code=$?
    [ $code = 2 ] || { echo "$line: expected exit code 2, but got $code"; exit 1; }
    grep -q -- '--out would overwrite' printed
    cmp kept/export export
  done
done

# A file of another kind is refused however large it is. This one takes no room on the disk.
truncate -s 1T huge
try 2 'build register -o ../huge' "which isn't an edition"
try 2 'diff holds register -o ../huge' "which isn't an update"
rm huge

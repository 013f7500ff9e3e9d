#!/bin/sh
# However an input and --out are named, tagfilter refuses to save over the input.
set -eu
. "$(dirname "$0")/helpers.sh"

mkdir kept
printf 'tag,status\n826000000000010,clear\n826000000000011,held\n' > kept/register
printf 'herd\n8260\n' > kept/herds
tagfilter build kept/register -o kept/holds > /dev/null

# Runs tagfilter on new copies of the files, and checks its exit code and that they survive.
expect_survival() {
  rm -rf work && mkdir work && cd work
  for name in register holds herds; do
    cp "../kept/$name" .
    ln "$name" "$name.hard"
    ln -s "$name" "$name.soft"
  done
  cp register copied
  : > empty
  cd ..

  expect_exit "$1" "cd work && tagfilter $2"
  for name in register holds herds; do cmp "kept/$name" "work/$name"; done
}

expect_saved() { expect_survival 0 "$1"; }

# The refusal has to be for overwriting an input, unless another reason is given.
expect_refused() {
  expect_survival 2 "$1"
  expect_match err "${2:-would overwrite (the|standard) input}"
}

for command in build 'diff holds'; do
  for source in register ./register register.hard register.soft '- < register' \
    '- < register.soft' '/dev/stdin < register' '/dev/fd/3 3< register'; do
    for target in register ../work/register register.hard register.soft; do
      expect_refused "$command $source -o $target"
    done
    expect_refused "$command $source -o copied" "which isn't an"
    expect_saved "$command $source -o empty"
    expect_saved "$command $source -o new"
  done
done

for edition in holds holds.hard holds.soft '/dev/fd/3 3< holds'; do
  for target in holds ../work/holds holds.hard holds.soft; do
    expect_refused "diff $edition register -o $target"
  done
done

for command in build 'diff holds'; do
  for list in herds herds.hard herds.soft '/dev/stdin < herds' '/dev/fd/3 3< herds'; do
    for target in herds ../work/herds herds.hard herds.soft; do
      expect_refused "$command register -o $target --herds $list"
    done
    expect_saved "$command register -o new --herds $list"
  done
done

# A register survives even where the command can't tell that it's the input.
{ echo 2; cat kept/register; } > kept/export
for command in build 'diff kept/holds'; do
  for line in "{ read -r n; tagfilter $command - --rows \$n -o export; } < export" \
    "tail -n +2 export | tagfilter $command - -o export"; do
    cp kept/export export
    expect_exit 2 "$line"
    expect_match err '--out would overwrite'
    cmp kept/export export
  done
done

# A file of another kind is refused however large it is. This one takes no room on the disk.
truncate -s 1T huge
expect_refused 'build register -o ../huge' "which isn't an edition"
expect_refused 'diff holds register -o ../huge' "which isn't an update"
rm huge

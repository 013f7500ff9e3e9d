# What the scripts share. Each starts in an empty folder, with the built program in $PROGRAM.

# The scripts call it tagfilter, as README.md does.
mkdir bin
ln -s "$PROGRAM" bin/tagfilter
PATH=$PWD/bin:$PATH

# Runs a line of shell, saves what it prints in the files out and err, and checks its exit code.
expect_exit() {
  ran=$2
  code=0
  timeout 20 sh -c "$ran" > out 2> err || code=$?
  [ $code = "$1" ] || fail "expected exit code $1, but got $code: $(cat err)"
}

# Checks that a line of the file matches an extended regular expression.
expect_match() {
  grep -Eq -- "$2" "$1" || fail "expected '$2' in $1, but got: $(cat "$1")"
}

# Checks that the file has just the lines that follow its name, if any.
expect_lines() {
  checked=$1
  shift
  { [ $# = 0 ] || printf '%s\n' "$@"; } | cmp -s - "$checked" ||
    fail "expected '$*' in $checked, but got: $(cat "$checked")"
}

# Gives a tag to a running lookup on descriptor 3, and checks its answer on descriptor 4.
expect_scan() {
  echo "$1" >&3
  read -r answer <&4
  [ "$answer" = "$1 $2" ] || fail "expected $1 to be $2, but got: $answer"
}

fail() {
  echo "${ran:-$0}: $1"
  exit 1
}

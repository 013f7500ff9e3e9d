#!/bin/sh
# Tries $PROGRAM with spares that only a real disk can give.
set -eu

tag=826000000000010
printf 'tag,status\n%s,clear\n' $tag > register.csv
"$PROGRAM" build register.csv -o sound --quiet
head -c $(($(wc -c < sound) - 1)) sound > cut

# None of these stops a lookup, or makes it wait. The huge files take no room on the disk.
mkfifo pipe
mkdir folder
ln -s loop loop
truncate -s 1T huge
cp sound huge_tail
truncate -s 1T huge_tail
for spare in pipe folder loop huge huge_tail /dev/zero /dev/stdin sound/below; do
  code=0
  printf '%s\n%s\n' $tag $tag | timeout 20 "$PROGRAM" lookup --spare $spare cut > out 2>&1 || code=$?
  printf '%s damaged\n%s damaged\n' $tag $tag | cmp - out
  [ $code = 1 ] || { echo "$spare: expected exit code 1, but got $code"; exit 1; }
done
rm huge huge_tail

expect_scan() {
  echo $tag >&3
  read -r answer <&4
  [ "$answer" = "$tag $1" ] || { echo "$file: expected $1, but got $answer"; exit 1; }
}

# A card's folder comes and goes while a scanner runs, even one whose edition came through a pipe.
mkfifo scans answers
for file in cut /dev/fd/5; do
  cat cut | timeout 20 "$PROGRAM" lookup --spare card/holds $file 5<&0 < scans > answers 2> err &
  exec 3> scans 4< answers
  for _ in 1 2; do
    expect_scan damaged
    mkdir card
    cp sound card/holds
    expect_scan clear
    rm -r card
  done
  exec 3>&- 4<&-
  wait
  echo 'tagfilter: the file is damaged, so the spare is in use' | cmp - err
done

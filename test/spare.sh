#!/bin/sh
# Tries tagfilter with spares that only a real disk can give.
set -eu
. "$(dirname "$0")/helpers.sh"

tag=826000000000010
printf 'tag,status\n%s,clear\n' $tag > register.csv
tagfilter build register.csv -o sound --quiet
head -c $(($(wc -c < sound) - 1)) sound > cut

# None of these stops a lookup, or makes it wait. The huge files take no room on the disk.
mkfifo pipe
mkdir folder
ln -s loop loop
truncate -s 1T huge
cp sound huge_tail
truncate -s 1T huge_tail
printf '%s\n' $tag $tag > two_scans
for spare in pipe folder loop huge huge_tail /dev/zero /dev/stdin sound/below; do
  expect_exit 1 "cat two_scans | tagfilter lookup --spare $spare cut"
  expect_lines out "$tag damaged" "$tag damaged"
  expect_lines err
done
rm huge huge_tail

# A card's folder comes and goes while a scanner runs, even one whose edition came through a pipe.
mkfifo scans answers
for file in cut /dev/fd/5; do
  cat cut | timeout 20 tagfilter lookup --spare card/holds $file 5<&0 < scans > answers 2> err &
  exec 3> scans 4< answers
  for _ in 1 2; do
    expect_scan $tag damaged
    mkdir card
    cp sound card/holds
    expect_scan $tag clear
    rm -r card
  done
  exec 3>&- 4<&-
  wait
  expect_lines err 'tagfilter: the file is damaged, so the spare is in use'
done

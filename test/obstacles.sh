#!/bin/sh
# Runs the built program, $PROGRAM, with something in the way of its save, and does what the refusal
# says. That has to clear the way, and lose nothing else.
set -eu

top=$(pwd)
mkdir -p here/runs "here/two words" elsewhere
ln -s ../elsewhere here/link
echo mine > target
cd here

# Takes the folder, and the command that makes the obstacle.
check() {
  folder=$1
  shift
  obstacle="$(dirname "$folder")/.partial-tree-of-$(basename "$folder")"
  "$@" "$obstacle"
  before=$(ls -AR "$top")

  status=0
  message=$("$PROGRAM" "$folder" --stations 2 2>&1) || status=$?
  echo "$message"
  [ $status -eq 1 ]
  [ "$(ls -AR "$top")" = "$before" ]

  # The last name in the message is the one that a reader would remove.
  named=${message%\"*}
  rm "${named##*\"}"
  [ ! -e "$obstacle" ]
  [ ! -L "$obstacle" ]
}

for folder in out ./out// runs/one/ runs//one "two words/a b" ../out "$top/out" link/out link/../out
do
  for maker in touch mkfifo "ln -s $top/target" "ln -s nowhere"; do
    check "$folder" $maker
    "$PROGRAM" "$folder" --stations 2
    check "$folder" $maker
    [ -f "$folder/key.csv" ]
    rm -r "$folder"
  done
done

[ "$(cat "$top/target")" = mine ]
[ -z "$(ls -A link/)" ]

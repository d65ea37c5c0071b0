#!/bin/sh
# Runs the built program, $PROGRAM, from inside the empty folder that it's asked to fill. Replacing
# that folder would leave the user's shell in one that has been deleted, so it has to refuse.
set -eu

top=$(pwd)
mkdir here other
ln -s . above
ln -s here link
cd here

check() {
  status=0
  message=$("$PROGRAM" "$1" --stations 2 2>&1) || status=$?
  echo "$1: $message"
  [ $status -eq 1 ]
  [ "$message" = "contestgen: can't save \"$1\": name a folder other than the current one" ]
  [ . -ef "$top/here" ]
  [ -z "$(ls -A)" ]
}

# It's the folder that counts, however the path gets there.
for path in . "$top/here" ../here ../other/../here ../above/here ../link; do
  for ending in "" / // /.; do check "$path$ending"; done
done

# A folder that's inside it or beside it is fine, whether it's new or empty.
mkdir empty
for path in here empty ../other; do
  "$PROGRAM" $path --stations 2
  [ -f $path/key.csv ]
done

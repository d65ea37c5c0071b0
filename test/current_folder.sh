#!/bin/sh
# Runs the built program, $PROGRAM, from inside the empty folder that it's asked to fill. Replacing
# that folder would leave the user's shell in one that has been deleted, so it has to refuse.
set -eu

top=$(pwd)
mkdir here
cd here

check() {
  status=0
  message=$("$PROGRAM" "$1" --stations 2 2>&1) || status=$?
  echo "$1: $message"
  [ $status -eq 1 ]
  [ "$message" = "contestgen: can't save \"$1\": name a folder other than the current one" ]
  [ . -ef "$top/here" ]
  [ -z "$(ls -A)" ]
}

check "$top/here"

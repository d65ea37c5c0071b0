#!/bin/sh
# Runs the built program, $PROGRAM, on a link to an empty folder, which it has to refuse as a link.
set -eu

mkdir here elsewhere
ln -s ../elsewhere here/link
cd here

# With a slash at its end, the real system would look at a link's folder and not at the link.
for folder in link link/ link//; do
  status=0
  message=$("$PROGRAM" $folder --stations 2 2>&1) || status=$?
  [ $status -eq 1 ]
  [ "$message" = "contestgen: can't save \"$folder\": the name is a link, so name the folder itself" ]
  [ -z "$(ls -A link/)" ]
done

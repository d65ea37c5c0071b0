#!/bin/sh
# Runs the built program, $PROGRAM, on shared folders. The fake disk has no setgid folders that pass
# their group on, so this compares with what the real system gives a new folder inside one.
set -eu
export LC_ALL=C

# Root may give a folder any group, and anyone else needs to be in a second one.
group=$(id -G | tr ' ' '\n' | grep -vx "$(id -g)" | head -n 1)
if [ "$(id -u)" -eq 0 ]; then group=4242; fi
if [ -z "$group" ]; then
  echo "this user is in only one group" > "$SKIP_FILE"
  exit 0
fi

rights() { stat -c '%g %a' "$1"; }
rights_inside() (cd "$1" && stat -c '%n %g %a' * logs/*)

for mask in 022 002 077; do
  umask $mask
  for mode in 2770 775 3777 2750 700 1777 4755; do
    mkdir out model
    chgrp "$group" out model
    chmod $mode out model
    "$PROGRAM" out/ --stations 5
    "$PROGRAM" model/new --stations 5
    echo "umask $mask, mode $mode: $(rights out)"
    [ "$(rights out)" = "$group $mode" ]
    [ "$(rights_inside out)" = "$(rights_inside model/new)" ]
    rm -r out model
    [ -z "$(ls -A)" ]
  done
done

# A folder keeps its own group and mode, and not those that the one above would pass on.
mkdir out above
chgrp "$group" above
chmod 2770 above
chmod 770 out
mv out above
"$PROGRAM" above/out --stations 5
[ "$(rights above/out)" = "$(id -g) 770" ]

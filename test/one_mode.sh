#!/bin/sh
# Runs the built program, $PROGRAM, on a large CW contest and a large phone contest, with every kind
# of fault. They have to pass the same cross-check as a mixed one, and be on their mode throughout.
set -eu

tests=$(cd "$(dirname "$0")" && pwd)
"$PROGRAM" mixed --stations 1500 --no-log 400 --contacts 0

# Takes the mode, its code and report in a line, and its lowest and highest frequency on each band.
check() (
  mkdir "$1"
  cd "$1"
  sh "$tests/incomplete.sh" --mode "$1"
  ls ../mixed/logs | cmp - senders
  [ "$(cat big/logs/*.log | grep -cx "CATEGORY-MODE: $1")" -eq 1100 ]
  [ "$(sed 1d big/key.csv | cut -d, -f6 | sort -u)" = "$2" ]

  cat big/logs/*.log | awk -v code="$2" -v report="$3" -v segments="$4" '
    BEGIN { split(segments, edge, "[ -]") }

    $1 == "QSO:" {
      is_in_segment = 0
      for (i = 1; i < 12; i += 2) if (edge[i] <= $2 && $2 <= edge[i + 1]) is_in_segment = 1
      if ($3 != code || $7 != report || $10 != report || !is_in_segment) { print; exit 1 }
    }
  '
)

check CW CW 599 "1810-1838 3510-3560 7001-7040 14001-14060 21001-21070 28001-28070"
check SSB PH 59 "1843-1950 3700-3775 7130-7197 14125-14300 21155-21440 28320-28700"

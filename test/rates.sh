#!/bin/sh
# Runs the built program, $PROGRAM, and checks the chart that it saves against the logs that it
# saves: each bar has to be the logs' count for its band and hour, and to lie on the opening's line.
set -eu

"$PROGRAM" out --seed 11 --stations 1000

cat out/logs/*.log out/rates.svg | LC_ALL=C awk '
  function fail(why) { print why; exit 1 }

  BEGIN {
    split("1 160m 3 80m 7 40m 14 20m 21 15m 28 10m", word, " ")
    for (i = 1; i < 12; i += 2) band_at[word[i]] = word[i + 1]
  }

  # A contact counts in the log whose call sorts first.
  $1 == "QSO:" && $6 < $9 {
    logged[band_at[int($2 / 1000)], ($4 == "2027-01-10") * 24 + substr($5, 1, 2)]++
  }

  { split($0, part, "[<>]") }
  /font-size="17"/ { band = part[3] }
  /text-anchor="end"/ { gsub(",", "", part[3]); rate_per_pixel = part[3] / 84 }

  /<\/title><\/rect>/ {
    split(part[4], title, " ")
    bar[band, (title[2] == "Sunday") * 24 + substr(title[3], 1, 2)] = title[4]
  }

  # The line has six stretches in each hour.
  /<polyline/ {
    split($0, quoted, "\"")
    points = split(quoted[2], xy, "[ ,]") / 2
    for (i = 0; i < points - 1; i++) {
      line[band, int(i / 6)] -= (xy[2 * i + 2] + xy[2 * i + 4]) / 12 * rate_per_pixel
    }
  }

  END {
    for (megahertz in band_at) for (hour = 0; hour < 48; hour++) {
      band = band_at[megahertz]
      count = logged[band, hour] + 0
      total += count
      where = band " has " count " contacts in hour " hour
      if (bar[band, hour] + 0 != count) fail(where ", but its bar says " bar[band, hour])

      # Four standard deviations, and the rounding of the line to a tenth of a pixel.
      expected = line[band, hour]
      allowed = 4 * sqrt(expected) + 0.05 * rate_per_pixel + 1
      if ((count - expected) ^ 2 > allowed ^ 2) fail(where ", but its line says " expected)
    }

    if (total != 150000) fail(total " contacts")
  }
'

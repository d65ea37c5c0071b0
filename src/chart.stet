// Draws the rates by band and hour. Each band has a panel, with a bar for each hour's contacts and
// a line for the rate that its opening predicts. All panels have the same scale.
import markup
import ./bands { Band, contest_hours, contest_minutes }
import ./calendar { Saturday, date_of, time_of }
import ./logbook { Logbook }
import ./openings { Openings }

const hour_width = 19
const left = 132
const right = left + contest_hours * hour_width
const top = 112
const panel_height = 84
const panel_gap = 22
const bottom = top + Band.all.size * (panel_height + panel_gap) - panel_gap
const width = right + 32
const height = bottom + 56
const minutes_between_points = 10

table color(band: Band) -> Str {
  :m160 => "#7a6bc4"
  :m80  => "#4585cf"
  :m40  => "#27a1a0"
  :m20  => "#62a844"
  :m15  => "#e3a028"
  :m10  => "#de6650"
}

// Both lists are in contacts per hour. `predicted` has a point every `minutes_between_points`.
data Panel { band: Band, counted: List<Int>, predicted: List<F64> }

// A contact is counted once, at the time in the log that comes first, sent or not. The logs are in
// order of their calls, with the uniques last.
fn hourly_counts(book: Logbook, band: Band) -> List<Int> {
  var counts = List.filled(contest_hours, 0)
  for id, log in book.logs {
    for line in log {
      if id < line.partner and line.channel.band == band { counts[line.minute / 60] += 1 }
    }
  }

  counts
}

fn panels_for(book: Logbook, openings: Openings) -> List<Panel> {
  contact_count = book.logs.sum(log => log.size) / 2
  rate_per_strength = 60.0 * F64(contact_count) / F64(openings.total_strength())
  Band.all.map(band => Panel {
    band,
    counted: hourly_counts(book, band),
    predicted: List.filled_by(contest_minutes / minutes_between_points + 1, point => {
      minute = min(point * minutes_between_points, contest_minutes - 1)
      rate_per_strength * F64(openings.strength(band, minute))
    }),
  })
}

// Returns a round, even number that no bar or line rises above.
fn scale_top(panels: [Panel]) -> Int {
  var power = 1
  loop {
    for step in [2, 4, 6, 8, 10, 12, 16, 20, 24, 30] {
      rate = step * power
      if panels.all(panel => panel.stays_under(rate)) { return rate }
    }

    power *= 10
  }
}

fn Panel.stays_under(self, limit: Int) -> Bool {
  @counted.all(count => count <= limit) and @predicted.all(rate => rate <= F64(limit))
}

pub fn svg_text(book: Logbook, openings: Openings, start: Saturday) -> Text {
  panels = panels_for(book, openings)
  top_rate = scale_top(panels)
  drawn = panels.map(panel => panel.draw(top_rate))
  total = panels.sum(panel => panel.counted.sum()).with_noun("contact", "contacts")
  picture: Html = """
    <svg xmlns="http://www.w3.org/2000/svg" width="{width}" height="{height}"
      viewBox="0 0 {width} {height}" font-family="sans-serif" font-size="12" fill="#555">
    <title>Contacts per hour, by band</title>
    <rect width="{width}" height="{height}" fill="#fff"/>
    <text x="24" y="38" font-size="21" font-weight="bold" fill="#222">Contacts per hour, by band</text>
    <text x="24" y="60" font-size="13">{book.stations.size.with_commas()} stations, {total}.
      Bars count every contact made, logged or not, and each line is the band's opening, as the rate it predicts.</text>
    {time_axis(start)}{drawn}</svg>

    """
  picture.xml()
}

fn time_axis(start: Saturday) -> Html {
  var axis: Html = ""
  for hour in 0..=contest_hours by 3 {
    x = left + hour * hour_width
    stroke = if hour % 24 == 0 { "#999" } else { "#ececec" }
    axis.add("""
      <line x1="{x}" x2="{x}" y1="{top - 6}" y2="{bottom + 5}" stroke="{stroke}"/>
      <text x="{x}" y="{bottom + 20}" text-anchor="middle">{time_of(hour % 24 * 60)}</text>

      """)
  }

  for day, name in ["Saturday", "Sunday"] {
    axis.add("""
      <text x="{left + (day * 24 + 12) * hour_width}" y="{top - 16}" text-anchor="middle"
        font-size="13" font-weight="bold">{name} {date_of(start, day * 24 * 60)}</text>

      """)
  }

  axis.add("""
    <text x="{(left + right) / 2}" y="{bottom + 40}" text-anchor="middle">Time (UTC)</text>

    """)
  axis
}

fn Panel.draw(self, top_rate: Int) -> Html {
  // Within a panel, y is 0 at the baseline and negative above it.
  baseline = top + Int(@band) * (panel_height + panel_gap) + panel_height
  pixels_per_rate = F64(panel_height) / F64(top_rate)

  var marks: Html = ""
  for rate in [0, top_rate / 2, top_rate] {
    y = -panel_height * rate / top_rate
    marks.add("""
      <line x1="{left}" x2="{right}" y1="{y}" y2="{y}" stroke="#ddd"/>
      <text x="{left - 7}" y="{y + 4}" text-anchor="end" font-size="10">{rate.with_commas()}</text>

      """)
  }

  for hour, count in @counted {
    if count == 0 { continue }
    size = (F64(count) * pixels_per_rate).to_fixed(2)
    day = if hour < 24 { "Saturday" } else { "Sunday" }
    marks.add("""
      <rect x="{left + hour * hour_width + 1}" y="-{size}" width="{hour_width - 2}" height="{size}"
        fill="{color(@band)}"><title>{@band.label}, {day} {time_of(hour * 60)}: {count}</title></rect>

      """)
  }

  points = List.filled_by(@predicted.size, point => {
    x = F64(left) + F64(point * minutes_between_points * hour_width) / 60.0
    "{x.to_fixed(1)},-{(@predicted[point] * pixels_per_rate).to_fixed(1)}"
  })

  """
    <g transform="translate(0 {baseline})">
    <text x="24" y="-42" font-size="17" font-weight="bold" fill="{color(@band)}">{@band.label}</text>
    <text x="24" y="-26" font-size="11">{@counted.sum().with_commas()}</text>
    {marks}<polyline points="{points.join(" ")}" fill="none" stroke="#222" stroke-width="1.3"/>
    </g>

    """
}

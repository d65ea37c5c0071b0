import ./bands { Channel }
import ./contacts { Contact }
import ./samples { saturday }
import ./stations { Station }
import ./traffic { Second }

fn book_of(contacts: [(Second, Band)]) -> Logbook {
  var book = Logbook.new([
    Station { call: "DL1AA", activity: 1, clock_error: 0 },
    Station { call: "G4BB", activity: 1, clock_error: 59 },
  ])
  for (second, band) in contacts {
    channel = Channel { band, mode: :cw }
    book.record(Contact { second, channel, kilohertz: channel.kilohertz(0), runner: 1, caller: 0 })
  }

  book
}

test "each contact is in one bar, for its band and hour" {
  book = book_of([(0, :m80), (3599, :m80), (3600, :m80), (3700, :m40), (172_700, :m10)])
  svg = svg_text(book, Openings.new(1), saturday)
  titles = svg.split_text("<title>").map(rest => rest.cut('<').0)
  expect titles[2..].join("; ")
    == "80m, Saturday 0000: 2; 80m, Saturday 0100: 1; 40m, Saturday 0100: 1; 10m, Sunday 2300: 1"
  expect svg.contains("2 stations, 5 contacts") and svg.contains("Sunday 2027-01-10")

  // The scale's top is 2, so the first bar is as tall as its panel, and the second half as tall.
  expect svg.contains(`<rect x="133" y="-84.00"`) and svg.contains(`<rect x="152" y="-42.00"`)
}

test "the lines add up to the same number of contacts as the bars" (seed: u64) {
  panels = panels_for(book_of(List.filled(100, (0, Band.m40))), Openings.new(seed))
  predicted = panels.sum(panel => panel.predicted.sum()) * F64(minutes_between_points) / 60.0
  expect 99.0 < predicted < 101.0
}

test "a contest with no contacts has empty panels" {
  svg = svg_text(book_of([]), Openings.new(1), saturday)
  expect svg.count("<polyline") == 6 and not svg.contains("NaN")
}

test "the scale's top is the first round number that's high enough" {
  (count, rate, expected) = each((0, 0.0, 2), (17, 0.0, 20), (120, 9.0, 120), (120, 120.5, 160))
  expect scale_top([Panel { band: :m20, counted: [count], predicted: [rate] }]) == expected
}

// The number in an element's attribute, such as `x`.
fn attribute(element: Str, name: Str) -> F64 {
  rest = element.cut_text(" {name}=\"").1 else panic("no such attribute")
  number(rest.cut('"').0)
}

fn number(text: Str) -> F64 { text.replace(",", "").to_float() else panic("not a number") }

// Returns each element of one kind, from its first attribute to the end of its text.
fn elements(svg: Str, tag: Str) -> List<Str> {
  svg.split_text("<{tag}").list()[1..].map(rest => rest.cut('<').0)
}

fn text_of(element: Str) -> Str { element.cut('>').1 else panic("no text") }

// What a reader gets from one band's panel, going by its labels. Each pair is a minute and a rate.
data Reading { bar_middles: List<(F64, F64)>, line: List<(F64, F64)>, rate_per_pixel: F64 }

fn read_panel(svg: Str, band: Band) -> Reading {
  midnights = elements(svg, "text").filter(label => text_of(label) == "0000")
  (start, end) = (attribute(midnights[0], "x"), attribute(midnights[2], "x"))
  minutes_per_pixel = 2880.0 / (end - start)

  panel = svg.split_text("<g ").first_where(group => group.contains(">{band.label}</text>"))
    else panic("no panel")
  top_label = elements(panel, "text").last() else panic("no scale")
  top_line = elements(panel, "line").last() else panic("no scale")
  rate_per_pixel = number(text_of(top_label)) / attribute(top_line, "y1")

  bar_middles = elements(panel, "rect").map(bar => {
    expect attribute(bar, "y") + attribute(bar, "height") == 0.0
    middle = attribute(bar, "x") + attribute(bar, "width") / 2.0
    ((middle - start) * minutes_per_pixel, attribute(bar, "y") * rate_per_pixel)
  })

  line = elements(panel, "polyline")[0].split('"').list()[1].words().map(point => {
    [x, y] = point.split(',').list() else panic("not a point")
    ((number(x) - start) * minutes_per_pixel, number(y) * rate_per_pixel)
  })

  Reading { bar_middles, line, rate_per_pixel: rate_per_pixel.abs() }
}

test "the labels agree with the marks, and no panel covers another" {
  svg = svg_text(
    book_of([(0, :m80), (1, :m80), (3600, :m80), (3700, :m40)]),
    Openings.new(1),
    saturday,
  )
  heading = svg.cut_text("<g ").0
  times = elements(heading, "text").filter(label => text_of(label).size == 4)
  expect times.size == 17
  for at, label in times {
    expect text_of(label) == "{(at * 3 % 24).zero_pad(2)}00"
    expect attribute(label, "x") == F64(left + at * 3 * hour_width)
  }

  panels = svg.split_text("<g ").list()[1..]
  expect panels.map(panel => elements(panel, "text").map(label => text_of(label)).join(" "))
    == ["160m 0 0 1 2", "80m 3 0 1 2", "40m 1 0 1 2", "20m 0 0 1 2", "15m 0 0 1 2", "10m 0 0 1 2"]

  baselines = panels.map(panel => number(panel.trim_prefix(`transform="translate(0 `).cut(')').0))
  expect every at in 1..6 { baselines[at] - baselines[at - 1] > F64(panel_height) }
  expect baselines[5] < attribute(times[0], "y") < attribute(svg, "height")
}

test "each point of a line is its band's opening, at the time on the axis below it" (seed: u64) {
  openings = Openings.new(seed)
  svg = svg_text(book_of(List.filled_by(480, at => (at * 359, Band.m40))), openings, saturday)
  whole =
    Band.all.sum(band => List.filled_by(2880, minute => openings.strength(band, minute)).sum())
  for band in Band.all {
    reading = read_panel(svg, band)
    expect reading.line.size == 289
    for at, (minute, rate) in reading.line {
      // A point is rounded to a tenth of a pixel, which is 0.3 minutes wide.
      expect (minute - F64(10 * at)).abs() < 0.2
      expected = 60.0 * 480.0 * F64(openings.strength(band, min(10 * at, 2879))) / F64(whole)
      expect (rate - expected).abs() / reading.rate_per_pixel < 0.051
    }
  }
}

type FewContacts = List<(Second, Band)> where it.size <= 40

test "each bar stands over its hour, and is as tall as its count" (contacts: FewContacts) {
  svg = svg_text(book_of(contacts), Openings.new(1), saturday)
  for band in Band.all {
    hours = contacts.filter(contact => contact.1 == band).map(contact => contact.0 / 3600).sorted()
    expected = hours.chunks_by(hour => hour).map(same => (F64(same[0] * 60 + 30), F64(same.size)))
    bars = read_panel(svg, band).bar_middles
    expect bars.map(((minute, rate)) => (minute.round(), rate.round())) == expected
  }
}

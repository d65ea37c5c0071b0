import time
import ./bands { Channel }
import ./contacts { Contact }
import ./stations { Station }

const saturday = time.Date { year: 2027, month: 1, day: 9 }

fn book_of(contacts: [(Int, Band)]) -> Logbook {
  var book = Logbook.new([
    Station { call: "DL1AA", activity: 1, clock_error: 0 },
    Station { call: "G4BB", activity: 1, clock_error: 59 },
  ])
  for (second, band) in contacts {
    channel = Channel { band, mode: :cw }
    book.record(Contact { second, channel, kilohertz: channel.kilohertz(0), runner: 1, caller: 0 })
  }

  book
}

test "each contact is in one bar, for its band and hour" {
  book = book_of([(0, :m80), (3599, :m80), (3600, :m80), (3700, :m40), (172_700, :m10)])
  svg = svg_text(book, Openings.new(1), saturday)
  titles = svg.split_text("<title>").map(rest => rest.cut('<').0)
  expect titles[2..].join("; ")
    == "80m, Saturday 0000: 2; 80m, Saturday 0100: 1; 40m, Saturday 0100: 1; 10m, Sunday 2300: 1"
  expect svg.contains("2 stations, 5 contacts") and svg.contains("Sunday 2027-01-10")

  // The scale's top is 2, so the first bar is as tall as its panel, and the second half as tall.
  expect svg.contains(`<rect x="133" y="-84.00"`) and svg.contains(`<rect x="152" y="-42.00"`)
}

test "the lines add up to the same number of contacts as the bars" (seed: u64) {
  panels = panels_for(book_of(List.filled(100, (0, Band.m40))), Openings.new(seed))
  predicted = panels.sum(panel => panel.predicted.sum()) * F64(minutes_between_points) / 60.0
  expect 99.0 < predicted < 101.0
}

test "a contest with no contacts has empty panels" {
  svg = svg_text(book_of([]), Openings.new(1), saturday)
  expect svg.count("<polyline") == 6 and not svg.contains("NaN")
}

test "the scale's top is the first round number that's high enough" {
  (count, rate, expected) = each((0, 0.0, 2), (17, 0.0, 20), (120, 9.0, 120), (120, 120.5, 160))
  expect scale_top([Panel { band: :m20, counted: [count], predicted: [rate] }]) == expected
}

// The contest's bands, modes and period.

pub const contest_hours = 48
pub const contest_minutes = contest_hours * 60

// Minutes since 0000 UTC on Saturday.
pub type Minute = Int where 0 <= it < contest_minutes

pub table Band | label: Str {
  m160         | "160m"
  m80          | "80m"
  m40          | "40m"
  m20          | "20m"
  m15          | "15m"
  m10          | "10m"
}

pub table Mode | code: Str | signal_report: Str {
  cw           | "CW"      | "599"
  phone        | "PH"      | "59"
}

// The modes that a contest is held on, by Cabrillo's names for them.
pub table ModeCategory | label: Str {
  cw                   | "CW"
  ssb                  | "SSB"
  mixed                | "MIXED"
}

pub ModeCategory is Shown {
  fn text(self) -> Text { @name }
}

pub ModeCategory is FromText {
  misfit = "has to be cw, ssb or mixed"
  fn read(text: Str) -> ModeCategory? { ModeCategory.from_name(text.lower_ascii()) }
}

pub fn ModeCategory.allows(self, mode: Mode) -> Bool {
  match self {
    :cw => mode is :cw
    :ssb => mode is :phone
    :mixed => true
  }
}

pub data Channel { band: Band, mode: Mode }

// The edges of the amateur bands in Europe. A Cabrillo log gives its band by the frequency alone.
pub spec fn Band.has(self, kilohertz: Int) -> Bool {
  match self {
    :m160 => 1810 <= kilohertz <= 2000
    :m80 => 3500 <= kilohertz <= 3800
    :m40 => 7000 <= kilohertz <= 7200
    :m20 => 14000 <= kilohertz <= 14350
    :m15 => 21000 <= kilohertz <= 21450
    :m10 => 28000 <= kilohertz <= 29700
  }
}

// The lowest and highest frequencies that a contest uses in Europe, in kilohertz.
table segment(band: Band, mode: Mode) -> (Int, Int) {
  :m160 | :cw    => (1810, 1838)
  :m160 | :phone => (1843, 1950)
  :m80  | :cw    => (3510, 3560)
  :m80  | :phone => (3700, 3775)
  :m40  | :cw    => (7001, 7040)
  :m40  | :phone => (7130, 7197)
  :m20  | :cw    => (14001, 14060)
  :m20  | :phone => (14125, 14300)
  :m15  | :cw    => (21001, 21070)
  :m15  | :phone => (21155, 21440)
  :m10  | :cw    => (28001, 28070)
  :m10  | :phone => (28320, 28700)
}

// A position on the dial, in thousandths of the way across a channel's frequencies.
pub type Dial = Int where 0 <= it <= 1000

pub fn Channel.kilohertz(self, dial: Dial) -> Int {
  claim @band.has(result)

  (low, high) = segment(@band, @mode)
  low + (high - low) * dial / 1000
}

expect Channel { band: :m20, mode: :cw }.kilohertz(0) == 14001
expect Channel { band: :m20, mode: :phone }.kilohertz(1000) == 14300

test "phone is always above CW on its band" {
  band = each(Band.all)
  expect Channel { band, mode: :cw }.kilohertz(1000) < Channel { band, mode: :phone }.kilohertz(0)
}

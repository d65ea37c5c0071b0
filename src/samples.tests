// Sample values that several modules' tests share.
import time
import ./bands { Band, Channel }
import ./contacts { Contact }

pub const saturday = time.Date { year: 2027, month: 1, day: 9 }

// A contact on CW. It's on 40m or 20m, whichever the frequency is in.
pub fn contact_at(second: Int, kilohertz: Int, runner: Size, caller: Size) -> Contact {
  band: Band = if kilohertz < 14000 { :m40 } else { :m20 }
  Contact { second, channel: Channel { band, mode: :cw }, kilohertz, runner, caller }
}

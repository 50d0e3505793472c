// Predicts a ladle's temperature, as a straight line from its latest reading. The arithmetic is in
// whole numbers, so nothing is rounded into a mold's range.
import ./units { Celsius, Second }

pub type Degrees = Decimal(1)

// Degrees Celsius a minute.
pub type CoolingRate = Degrees where 0.1 <= it <= 500

pub const usual_rate: CoolingRate = 10

pub data Cooling { read_c: Celsius, read_at: Second, rate: CoolingRate }

// A rate is in tenths of a degree a minute, so each second takes a whole number of these off.
const parts_per_degree = 600

// The claims' own definition of "the predicted temperature is within this range".
pub spec fn Cooling.is_between(self, min_c: Int, max_c: Int, at: Int) -> Bool {
  lost_tenths_times_60 = @rate.units * (at - @read_at)
  (@read_c - max_c) * 10 * 60 <= lost_tenths_times_60 <= (@read_c - min_c) * 10 * 60
}

// The same for each end of a range by itself.
pub spec fn Cooling.is_above(self, max_c: Int, at: Int) -> Bool {
  @read_c * 10 * 60 - @rate.units * (at - @read_at) > max_c * 10 * 60
}

pub spec fn Cooling.is_below(self, min_c: Int, at: Int) -> Bool {
  @read_c * 10 * 60 - @rate.units * (at - @read_at) < min_c * 10 * 60
}

// For claims: whether this is the reading that a crew reported at `now`.
pub spec fn Cooling.is_reading(self, celsius: Int, rate: CoolingRate, now: Moment) -> Bool {
  @read_c == celsius and @rate == rate and @read_at == now.seconds()
}

// The seconds in which iron is neither too hot nor too cold. There are none if `closes < opens`.
pub data Window { opens: Int, closes: Int }

pub fn Cooling.window(self, min_c: Celsius, max_c: Celsius) -> Window {
  claim every at: Int {
    (result.opens <= at <= result.closes) == @is_between(min_c, max_c, at)
  }

  claim every at: Int { (at < result.opens) == @is_above(max_c, at) }
  claim every at: Int { (at > result.closes) == @is_below(min_c, at) }

  Window {
    opens: @read_at + ((@read_c - max_c) * parts_per_degree).ceil_div(@rate.units),
    closes: @read_at + ((@read_c - min_c) * parts_per_degree).floor_div(@rate.units),
  }
}

// The prediction for people to read, rounded down to a tenth of a degree.
pub fn Cooling.predicted(self, at: Second) -> Degrees {
  claim every min_c: Celsius {
    every max_c: Celsius {
      if @is_between(min_c, max_c, at) { min_c * 10 <= result.units <= max_c * 10 }
    }
  }

  Degrees.units(@read_c * 10 - (@rate.units * (at - @read_at)).ceil_div(60))
}

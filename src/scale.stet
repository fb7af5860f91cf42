// Cuts a picture's scales into equal bands, one for each column, row or shade.
import ./grid { Count }

// Rounding can leave a value that belongs on a boundary just below it. This is a share of a band.
const boundary_margin = 1e-9

const noise_share = 1e-10

// Returns the band of a value that is this share of the way along its scale, counting from 0.
pub fn band_at(share: F64, bands: Count) -> Int {
  claim 0 <= result < bands

  // The value is in its band, or a hair below it.
  claim if 0.0 <= share <= 1.0 and bands <= 200 {
    F64(result) - 1.001e-9 <= share * F64(bands)
      and (share * F64(bands) < F64(result) + 1.0 - 0.999e-9 or result == bands - 1)
  }

  (share * F64(bands) + boundary_margin).floor().to_int_clamped(0, bands - 1)
}

// The values that one line's pictures draw. It starts out empty.
pub type Scale {
  pub readonly low: F64 = F64.infinity(),
  pub readonly high: F64 = -F64.infinity(),
  typical: F64?,
}
  claim not @low.is_nan() and not @high.is_nan()

// Rounding noise is judged against the typical value, or if there's none, against the highest.
pub fn Scale.new(typical: F64?) -> Scale { Scale { typical } }

pub spec fn covers(scale: Scale, values: [F64]) -> Bool {
  every value in values { not (value < scale.low) and not (value > scale.high) }
}

pub fn Scale.cover(edit self, values: [F64]) {
  claim covers(self, values)
  claim @low <= old @low and @high >= old @high

  for value in values {
    if value < @low { @low = value }
    if value > @high { @high = value }
  }
}

pub fn Scale.band(self, value: F64, bands: Count) -> Int {
  claim 0 <= result < bands

  band_at(if @is_noise() { 0.5 } else { (value - @low) / (@high - @low) }, bands)
}

// The limit can underflow to 0, so equal ends have a test of their own.
fn Scale.is_noise(self) -> Bool {
  @low == @high or @high - @low < noise_share * (@typical else @high)
}

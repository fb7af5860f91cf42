test band_at {
  0.0, 4            => 0
  0.24, 4           => 0
  0.25, 4           => 1
  0.25 - 2.4e-10, 4 => 1
  0.25 - 2.6e-10, 4 => 0
  0.99, 4           => 3
  1.0, 4            => 3
}

test "rounding never drops a value on a boundary into the band below" {
  for bands in 3..=200 {
    for boundary in 0..bands {
      expect band_at(F64(boundary) / F64(bands), bands) == boundary
    }
  }
}

fn bands_of(values: [F64], typical: F64?) -> List<Int> {
  var scale = Scale(typical)
  scale.cover(values)
  values.map(value => scale.band(value, 10))
}

test "a scale runs from its lowest value to its highest" {
  expect bands_of([0.3, -0.1, 0.9, 0.0, 0.79], none) == [4, 0, 9, 1, 8]
}

test "values that span under 1e-10 of the highest are halfway up" {
  expect bands_of([1e5, 1e5 + 0.9e-5], none) == [5, 5]
  expect bands_of([1e5, 1e5 + 1.1e-5], none) == [0, 9]
  expect bands_of([1e-30, 2e-30], none) == [0, 9]
}

test "a typical value takes the highest one's place in the limit on noise" {
  expect bands_of([-1e-8, 1e-8], 300.0) == [5, 5]
  expect bands_of([-2e-8, 2e-8], 300.0) == [0, 9]
  expect bands_of([1e5, 1e5 + 1e-6], 300.0) == [0, 9]
}

test "equal values are halfway up, however small" {
  expect bands_of([1e-320, 1e-320], none) == [5, 5]
  expect bands_of([0.0], 0.0) == [5]
}

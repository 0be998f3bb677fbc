// These are in thousandths of a dB, where the answers can be worked out exactly.
type Thousandths = Int where 100 <= it <= 3_000
type Notches = Int where -600 <= it <= 600

fn in_decibels(thousandths: Int) -> F64 { F64(thousandths) / 1000.0 }

test "a gain that's halfway as it's written goes to the lower notch" (
  size: Thousandths,
  count: Notches,
) {
  notch = in_decibels(size)
  halfway = in_decibels((2 * count + 1) * size) / 2.0
  expect nearest_count(halfway - 1e-8, notch) == count
  expect nearest_count(halfway, notch) == count
  expect nearest_count(halfway + 1e-8, notch) == count + 1
}

test "a limit that's on a notch as it's written has room for that notch" (
  size: Thousandths,
  count: Notches,
) {
  (notch, limit) = (in_decibels(size), in_decibels(count * size))
  expect count_up_to(limit, notch) == count
  expect count_up_to(limit - 1e-8, notch) == count - 1
}

test "no notches are 0 dB, and never -0" {
  expect gain_of(nearest_count(each(-0.2, -0.0, 0.2), 0.5), 0.5).bits() == 0
}

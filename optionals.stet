// Works with figures that may be missing.

must not panic

// Returns none only if both are none.
pub fn lower_of<T: Number>(a: T?, b: T?) -> T? {
  if a is some(first) and b is some(second) { min(first, second) } else { a else b }
}

// The goal and the stored readings that the tests of gains and rides share.

import ./gain { Goal }
import ./reading { Reading }

pub const station = Goal { target: -23.0, ceiling: -1.0 }

pub fn reading_with(loudness: F64?, peak: F64? = -10.0) -> Reading {
  Reading { loudness, range: none, peak, sample_peak: peak }
}

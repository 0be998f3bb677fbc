// The proof that the same audio reads the same however it's chopped into blocks.

part of loudness

// The meter that comes of taking some samples one at a time.
spec fn after_each(meter: Meter, samples: [F32]) -> Meter? {
  last = samples.last() else return meter
  after_one(try after_each(meter, samples[..samples.size - 1]), last)
}

// The result is none for a bad sample. A proof also takes none for a call that doesn't return.
fn after_one(meter: Meter, sample: F32) -> Meter? {
  if not is_audio(sample) { return none }
  var next = copy meter
  next.push(sample)
  next
}

proof fn after_both(meter: Meter, first: [F32], second: [F32], between: Meter) {
  require identical(after_each(meter, first), some(between))

  claim identical(after_each(meter, first + second), after_each(between, second))

  if not second.is_empty() { after_both(meter, first, second[..second.size - 1], between) }
}

// Cutting a block in two, anywhere, leaves the very same meter. Any chopping is a series of such
// cuts.
pub fn chopping_changes_nothing(meter: Meter, block: [F32], cut: Size) -> ProofOnly<Bool> {
  require cut <= block.size

  claim if succeeds { result }

  var whole = copy meter, chopped = copy meter
  whole.add(block)
  chopped.add(block[..cut])
  proof after_both(meter, block[..cut], block[cut..], chopped)
  chopped.add(block[cut..])
  proof_only(identical(whole, chopped))
}

// Judges a talk without its jingles and bangs.
//
// One that passes the gate along with a voice lifts that gate, and adds its length to the voice's.
// Either can get a softer voice set aside, though the talk is measured whole on its own.

part of gating

// An item has a bang if it gets more than 6 dB over its loudest voice, which stressed words seldom
// do. The windows at a bang's edges are softer, so it's all that's more than 1 dB over that voice.
const bang_bands = 60
const voice_margin_bands = 10

// Steady sound that's more than 7 dB under the loudest voice is background, such as room tone. An
// uneven voice gets up to 6 dB over its own level, so a jingle that's as loud as that still counts.
const jingle_bands = 70

// An item without its bangs and jingles. It begins at the band `top`, which is under the bangs.
// Until the band `end_of_jingles`, one that has steady sound gives only its speech.
data Talk { item: Gated, top: Size, end_of_jingles: Size } where top <= band_count

Talk is Bands {
  fn at(self, band: Size) -> Tally {
    tally = @item.at(band)
    if band < @end_of_jingles and tally.has_steady { @item.speech[band] } else { tally }
  }
}

// Judges the item as it is, and then as a talk without its loud sounds, and returns the lowest
// anchor that's found. Returns none if nothing under the gate is to be measured.
fn Gated.lowest_anchor(self) -> Anchor? {
  spec with_sounds = @verdict(Layer { top: 0, bottom: @over_gate.size })

  claim if total_of(self, 0, @over_gate.size).windows >= 600.0 { result is none }

  // Judging the talk alone never loses speech that's found with the sounds in it.
  claim if with_sounds is :quiet_speech(anchor) { result is some(lowest) and not (lowest > anchor) }

  verdict = @verdict(Layer { top: 0, bottom: @over_gate.size })
  if verdict is :has_a_minute { return none }

  voice = @speech.find_where(band => band.has_voice) else return verdict.anchor()
  top = @end_of_bangs(voice)

  // Steady sound that's no louder than the voices may be a jingle, or part of the talk.
  without_bangs = Talk { item: self, top, end_of_jingles: 0 }
  without_jingles = Talk { item: self, top, end_of_jingles: voice + jingle_bands + 1 }
  lower_of(verdict.anchor(), lower_of(without_bangs.judge_alone(), without_jingles.judge_alone()))
}

// Returns the band where the item's bangs end. `voice` is the band of its loudest voice.
fn Gated.end_of_bangs(self, voice: Size) -> Size {
  require voice < band_count

  claim result <= band_count

  has_bang = voice > bang_bands and @total(0, voice - bang_bands).windows > 0.0
  if has_bang { voice - voice_margin_bands } else { 0 }
}

// Takes the talk as an item of its own, and returns the anchor of its lowest gate. Returns none
// unless the talk leaves out some sound, and that sound is brief.
fn Talk.judge_alone(self) -> Anchor? {
  spec whole_item = total_of(@item, 0, band_count)
  spec just_talk = total_of(self, @top, band_count)
  spec left_out = whole_item.steps() - just_talk.steps()

  claim if result is some(lowest) {
    whole_item.windows != just_talk.windows
      and not (left_out >= 400.0)
      and @item.measured(0.1, lowest).windows >= 9.0 * left_out
  }

  (all, kept) = (@item.total(0, band_count), @total(@top, band_count))
  loud_steps = all.steps() - kept.steps()
  if all.windows == kept.windows or loud_steps >= max_loud_steps { return none }

  passed = @programme(loudness_gate, @top)
  verdict = @with_gate_at(passed.bands).verdict(Layer { top: @top, bottom: passed.bands })
  own = Anchor(passed.total.power / max(passed.total.windows, min_windows))
  anchor = if verdict is :quiet_speech(under) { min(own, under) } else { own }

  whole = @item.measured(loudness_gate, anchor)
  if whole.windows >= min_whole_to_loud * loud_steps { anchor } else { none }
}

// Returns the talk with only its speech from `band` down.
fn Talk.with_gate_at(self, band: Size) -> Talk {
  claim every lower in band..band_count { identical(result.at(lower), @item.speech[lower]) }

  Talk { ..self, item: Gated { ..@item, over_gate: @item.over_gate.first_items(band) } }
}

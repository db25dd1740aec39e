// The rules on leakage and direct sound, which src/sources.stet is proved to follow. Levels here
// are in tenths of a decibel. The numbers are written out again, so that a slip in one of the
// code's constants is caught.
import ./track { Track }
import ./turns { Turn }

pub spec fn level(track: Track, block: Int) -> Int {
  claim -903 <= result <= 0

  Int(track.kept.level(block)) - 903
}

pub spec fn is_sound(track: Track, tenths: Int) -> Bool { tenths >= track.background.units + 100 }

pub spec fn extra_gain(podium: Track, microphone: Track) -> Int {
  if podium.background.units == -903 { return 0 }
  max(microphone.background.units - podium.background.units, 0)
}

// The loudest of the podium's blocks from `start` to this one, less 0.6 dB for each block since.
pub spec fn echo(podium: Track, start: Int, block: Int) -> Int {
  decreases block + 1 - start
  claim -903 <= result <= 0

  if block < start {
    -903
  } else {
    max(echo(podium, start, block - 1) - 6, level(podium, block))
  }
}

// A turn's spans are counted from its first block, and the last may be short.
pub spec fn span_first(turn: Turn, span: Int) -> Int { turn.first_block() + 10 * span }

pub spec fn span_end(turn: Turn, span: Int) -> Int {
  min(span_first(turn, span + 1), turn.end_block())
}

pub spec fn span_count(turn: Turn) -> Int { (turn.end_block() - turn.first_block()).ceil_div(10) }

// The level of the loudest block from `first` to `end`.
pub spec fn peak(track: Track, first: Int, end: Int) -> Int {
  decreases end - first
  claim -903 <= result <= 0
  claim every block in first..end { level(track, block) <= result }
  claim end <= first or any block in first..end { level(track, block) == result }

  if end <= first { -903 } else { max(peak(track, first, end - 1), level(track, end - 1)) }
}

// How the microphone compares with the podium's, in each of the turn's first spans in which the
// podium has sound and leads by 6 dB, and the microphone is never muted.
pub spec fn leakage_samples(podium: Track, microphone: Track, turn: Turn, spans: Int) -> [Int] {
  decreases spans

  if spans <= 0 { return [] }
  earlier = leakage_samples(podium, microphone, turn, spans - 1)
  (first, end) = (span_first(turn, spans - 1), span_end(turn, spans - 1))
  (source, leaked) = (peak(podium, first, end), peak(microphone, first, end))
  is_sample = is_sound(podium, source)
    and leaked - extra_gain(podium, microphone) <= source - 60
    and every block in first..end { level(microphone, block) > -903 }
  if is_sample { earlier + [leaked - source] } else { earlier }
}

// The least value from `low` up that more than a quarter of the samples don't exceed.
pub spec fn lower_quartile(samples: [Int], low: Int) -> Int {
  decreases 903 - low

  if low >= 903 or samples.count(each => each <= low) > samples.size / 4 { return low }
  lower_quartile(samples, low + 1)
}

// How loudly a microphone hears the speaker during a turn, relative to the podium's.
pub spec fn leakage(podium: Track, microphone: Track, turn: Turn) -> Int {
  opaque

  samples = leakage_samples(podium, microphone, turn, span_count(turn))
  if samples.size == 0 {
    extra_gain(podium, microphone) - 30
  } else {
    lower_quartile(samples, -903)
  }
}

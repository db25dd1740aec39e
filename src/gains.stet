// The gains that the clerk gives for the board's microphones, as in "0,-10".

// How far a microphone is turned up beyond the podium's, in whole decibels.
pub type Gain = Int where -40 <= it <= 40

// These are in the order of the board's tracks.
pub data Gains { list: List<Gain> }

pub Gains is Shown {
  fn text(self) -> Text { @list.map(gain => "{gain}").join(",") }
}

pub Gains is FromText {
  misfit = "has to be whole decibels from -40 to 40, as in 0,-10"

  fn read(text: Str) -> Gains? {
    var list = List<Gain>()
    for part in text.split(',') { list.push(try Gain.of(try part.to_int())) }
    Gains { list }
  }
}

// One microphone's recording, and its background level.
import ./decibels { Decibels, Level, muted }
import ./excerpts { Excerpts }
import ./gains { Gain, Gains }
import ./levels { Blocks, block_ms }

// How far above the background a block has to be to count as sound.
pub const sound_margin: Decibels = 10.0

// Muting a microphone can leave the recorder's own hiss, which is taken to be no louder than this.
const loudest_hiss: Decibels = -75.0

pub data Track {
  kept: Excerpts,
  length_ms: Size,
  background: Decibels,
  given_gain: Gain? = none,  // Only a board microphone has one, and it replaces the guess.
} where length_ms <= kept.block_count * block_ms, muted <= background <= 0.0

// All of a meeting's tracks. The board's are in the order that they were given.
pub data Tracks { podium: Track, board: List<Track> }

// Whether each microphone has the gain that was given in its place, or else none has any.
pub spec fn has_gains(board: [Track], gains: Gains?) -> Bool {
  given = gains else return every each in board { each.given_gain is none }
  given.list.size == board.size and every at, each in board { each.given_gain == given.list[at] }
}

pub fn Track.levels(self, first: Size, end: Size) -> List<Level> {
  // Every caller has to prove that these were kept, so the panic below can't happen.
  proved require first <= end and @kept.keeps(first, end)
  claim never panics
  claim result.size == end - first
    and every at, level in result { level == @kept.level(first + at) }

  @kept.levels(Blocks { first, end }) else panic("the levels that a turn needs are kept")
}

pub fn Track.sound_from(self) -> Decibels { @background + sound_margin }

pub fn Track.is_sound(self, level: Decibels) -> Bool { level >= @sound_from() }

// A microphone that's this quiet is muted, since it doesn't even hear the room's noise.
pub fn Track.muted_up_to(self) -> Decibels {
  (@background - sound_margin).clamp(muted, loudest_hiss)
}

import random { Rng }
import ./board_sound { BoardSound, Place }
import ./decibels { Decibels, Level, muted, to_level }
import ./gains { Gain }
import ./levels { block_ms, blocks_per_frame, blocks_per_second }
import ./plain_sources
import ./signals { held, track_with, whole_track }

// Each level is held for a second.
fn track_of(seconds: [Decibels]) -> Track {
  track_with(seconds.flat_map(level => held(level, 1000)))
}

fn sources_of(podium: Track, board: [Track], start_ms: Size = 0) -> Sources {
  classify(podium, board, Period { start_ms, end_ms: podium.length_ms }, 300)
}

fn blocks_of(podium: Track, board: [Track], start_ms: Size = 0) -> List<Block> {
  sources_of(podium, board, start_ms).blocks
}

// What the board heard at the end of each second, with a + if the podium had the speaker's voice.
fn heard(podium: [Decibels], board: [List<Decibels>], from_second: Size = 0) -> Text {
  found = sources_of(track_of(podium), board.map(each => track_of(each)), 1000 * from_second)
  ends = List.filled_by(podium.size - from_second, second => (second + 1) * blocks_per_second - 1)
  ends
    .map(at => "{found.blocks[at].board.name}{if found.has_voice[at] { "+" } else { "" }}")
    .join(" ")
}

test "silence, the speaker, both and the board are told apart" {
  expect heard([-60, -20, -20, -38], [[-60, -38, -22, -20]]) == "quiet leakage+ direct+ direct"
}

test "a board microphone may be turned up until its leakage is louder than the podium" {
  expect heard([-70, -30, -30, -48], [[-46, -24, -8, -6]]) == "quiet leakage+ direct+ direct"
}

test "a hissing podium microphone doesn't turn leakage into direct sound" {
  expect heard([-45, -20, -20], [[-70, -35, -22]]) == "quiet leakage+ direct+"
}

test "a shout's leakage isn't direct, though a softer board member is" {
  expect heard([-70, -30, -3, -70, -55], [[-70, -45, -18, -70, -40]])
    == "quiet leakage+ leakage+ quiet direct"
}

test "a soft sound within a second of a shout can't be told from its echo" {
  expect heard([-70, -30, -3, -55], [[-70, -45, -18, -40]]) == "quiet leakage+ leakage+ leakage+"
}

test "leakage may be 9 dB over its measured level" {
  expect heard([-70, -20, -20, -20], [[-70, -45, -36, -35.9]]) == "quiet leakage+ leakage+ direct+"
}

test "softer sound is direct for just 300 ms after sound that clearly is" {
  podium = track_of([-70, -20, -20, -20])
  board = track_with(held(-70.0, 1000) + held(-45.0, 1000) + held(-20.0, 100) + held(-40.0, 1900))
  expect blocks_of(podium, [board]).count(block => block.board == :direct) * block_ms == 100 + 300
}

test "a speaker who stands back is measured apart from one who leaned in" {
  expect heard([-70, -10, -10, -30], [[-70, -40, -40, -40]], from_second: 3) == "leakage+"
}

test "soft crosstalk for most of a turn isn't taken for leakage" {
  expect heard([-70, -20, -20, -20], [[-70, -42, -28, -28]]) == "quiet leakage+ direct+ direct+"
}

test "the board is heard when the speaker never gets a word in" {
  expect heard([-60, -38, -38], [[-60, -20, -20]]) == "quiet direct direct"
}

test "a microphone that's switched on late still hears leakage as leakage" {
  expect heard([-60, -20, -20, -20], [[muted, muted, muted, -38]]) == "quiet quiet+ quiet+ leakage+"
}

// Three seconds at `first`, and then one that's 15 dB under the speaker.
fn sound_after(first: Decibels, background: Decibels) -> BoardSound {
  podium = whole_track(held(-20.0, 4000).map(to_level), background)
  board = whole_track((held(first, 3000) + held(-35.0, 1000)).map(to_level), background)
  blocks_of(podium, [board]).last()?.board else panic("a turn has a block")
}

test "a hiss isn't a sample of leakage, if it's at most -75 dB and 10 dB under the background" {
  expect sound_after(-80.0, -70.0) == :leakage and sound_after(-79.9, -70.0) == :direct
  expect sound_after(-75.0, -50.0) == :leakage and sound_after(-74.9, -50.0) == :direct
}

test "a podium with a noise gate says nothing about the board's gain" {
  expect heard([muted, -38], [[-55, -20]]) == "quiet direct"
}

// A second of sound on each microphone, which are both muted before it.
fn with_gain(podium: Decibels, board: Decibels, gain: Gain) -> Sources {
  sources_of(track_of([muted, podium]), [Track { ..track_of([muted, board]), given_gain: gain }])
}

test "a microphone that's turned down can hear more than the podium's full scale" {
  expect with_gain(-1.0, -5.0, -6).has_voice.last() == true
  expect with_gain(-1.0, -5.0, each(-7, -40)).has_voice.last() == false
}

test "a given gain applies even if the podium has a noise gate" {
  expect with_gain(-40.0, -20.0, 40).blocks.last()?.board == :leakage
  expect with_gain(-40.0, -20.0, 0).blocks.last()?.board == :direct
}

test "a microphone that's turned up can hear less than the podium's digital silence" {
  board = Track { ..track_of([muted, -85, -60]), given_gain: 40 }
  found = sources_of(track_of([muted, -50, -50]), [board])
  expect found.blocks.last() == Block { ms: 20, board: :direct, loudest: 0 }
  expect found.has_voice.last() == true
}

test "direct sound on any one microphone is enough" {
  expect heard([-60, -20, -20, -20], [[-60, -38, -20, -38], [-60, -60, -60, -20]])
    == "quiet leakage+ direct+ direct+"
}

// Which microphone is loudest in the last block, given each one's level there and its gain.
fn loudest_of(podium: Decibels, board: [(Decibels, Gain)]) -> Place? {
  tracks = board.map(((level, gain)) => Track { ..track_of([muted, -85, level]), given_gain: gain })
  blocks_of(track_of([muted, podium, podium]), tracks).last()?.loudest
}

test "the loudest direct sound allows for gain, and a tie goes to the first track" {
  expect loudest_of(-40.0, [(-20.0, 0), (-10.1, 10)]) == 0
  expect loudest_of(-40.0, [(-20.0, 0), (-10.0, 10)]) == 0
  expect loudest_of(-40.0, [(-20.0, 0), (-9.9, 10)]) == 1
  expect loudest_of(-40.0, [(-85.0, 0), (-85.0, 0)]) is none
}

test "direct sounds are compared even if their gains put them under digital silence" {
  expect loudest_of(-50.0, [(-85.0, 40), (-60.0, 40), (-59.0, 40)]) == 2
}

test "louder leakage isn't the loudest direct sound" {
  podium = track_of([-60, -20, -20])
  board = [track_of([-60, -25, -25]), track_of([-60, -48, -30])]
  expect blocks_of(podium, board).last()?.loudest == 1
}

test "leakage that arrives late is leakage, even if its source was before the turn" {
  podium = track_with(held(-20.0, 1000) + held(-60.0, 1000))
  board = track_with(held(-60.0, 100) + held(-38.0, 1000) + held(-60.0, 900))
  blocks = blocks_of(podium, [board], each(0, 1000))
  expect blocks.any(block => block.board == :leakage)
  expect not blocks.any(block => block.board == :direct)
}

// How long these sounds at the board hide a speaker who's 30 dB under full scale.
fn hidden_ms(sounds: [Decibels]) -> Int {
  board = track_with(held(-70.0, 2000) + sounds + held(-70.0, 2000))
  podium = track_with(held(-70.0, 1000) + held(-30.0, board.length_ms - 1000))
  sources_of(podium, [board], 1000).has_voice.count(has_voice => not has_voice) * block_ms
}

test "a brief sound hides the speaker for 100 ms more, and an interruption until its echo fades" {
  expect hidden_ms(held(0.0, 20)) == 20 + 100
  expect hidden_ms(held(0.0, 280)) == 280 + 100
  expect hidden_ms(held(0.0, 300)) == 300 + 900
}

test "a brief sound's echo fades as any other does, for as long as it's kept" {
  expect hidden_ms(held(-25.8, 20)) == 20 + 40
  expect hidden_ms(held(0.0, 20) + held(-30.0, 200)) == 220 + 100
}

test "a brief sound doesn't lengthen the echo of another, or cut an interruption's short" {
  expect hidden_ms(held(0.0, 20) + held(-70.0, 60) + held(-30.0, 20)) == 20 + 100
  expect hidden_ms(held(0.0, 300) + held(-70.0, 400) + held(-10.0, 20)) == 300 + 900
}

test "a tap that's part of an interruption hides the speaker until its echo fades" {
  expect hidden_ms(held(0.0, 20) + held(-70.0, 300) + held(-30.0, 280)) == 20 + 900
}

test "a turn gets just its own part of the blocks at its ends" {
  quiet = track_of([-60])
  long = classify(quiet, [quiet], Period { start_ms: 15, end_ms: 47 }, 300)
  short = classify(quiet, [quiet], Period { start_ms: 22, end_ms: 23 }, 300)
  expect long.blocks.map(block => block.ms) == [5, 20, 7]
  expect short.blocks.map(block => block.ms) == [1]
}

// Levels that hold for a few blocks. They're near `source`'s less `loss`, or now and then anywhere.
fn levels_near(edit rng: Rng, source: [Decibels], loss: Decibels) -> List<Decibels> {
  var found = List<Decibels>(), offset = -loss
  for level in source {
    if rng.below(6) == 0 {
      offset = Decibels.units(
        if rng.below(5) == 0 { rng.between(-900, 900) } else { rng.between(-40, 110) }
      ) - loss
    }

    found.push((level + offset).clamp(muted, 0.0))
  }

  found
}

fn plain_track(edit rng: Rng, take heard: List<Decibels>) -> plain_sources.Track {
  background = if rng.below(5) == 0 { muted } else { Decibels.units(rng.between(-800, -300)) }
  given_gain = if rng.below(3) == 0 { Decibels(rng.between(-40, 40)) } else { none }
  plain_sources.Track { levels: heard, background, given_gain }
}

fn fast_track(plain: plain_sources.Track) -> Track {
  Track {
    ..whole_track(plain.levels.map(to_level), plain.background),
    given_gain: plain.given_gain.map(gain => gain.units / 10),
  }
}

test "generated turns match the plain version" (seed: u32) {
  var rng = random.new(seed)
  podium = plain_track(edit rng, levels_near(edit rng, held(-30.0, 10_000), 0.0))
  var board = List<plain_sources.Track>()
  for _ in 0..rng.between(1, 3) {
    heard = levels_near(edit rng, podium.levels, Decibels(rng.between(0, 30)))
    board.push(plain_track(edit rng, heard))
  }

  start_ms = rng.below(10_000)
  turn = Period { start_ms, end_ms: rng.between(start_ms + 1, 10_000) }
  for min_ms in [0, 300, rng.below(3000)] {
    expect classify(fast_track(podium), board.map(fast_track), turn, min_ms)
      == plain_sources.classify(podium, board, turn, min_ms)
  }
}

test "noise that only the podium hears, for under half a turn, isn't an interruption" (seed: u32) {
  var rng = random.new(seed)
  (talk_frames, loss) = (rng.between(1, 30), Decibels(rng.between(15, 25)))
  var is_talk = List.filled(talk_frames, true) + List.filled(rng.below(talk_frames), false)
  rng.shuffle(edit is_talk)
  var source = List<Level>(), leaked = List<Level>()
  for talks in is_talk {
    for _ in 0..blocks_per_frame {
      level = Decibels.units(rng.between(if talks { -300 } else { -700 }, 0))
      leakage = level - loss + Decibels.units(rng.between(0, 90))
      source.push(to_level(level))
      leaked.push(to_level(if talks { leakage } else { Decibels.units(rng.between(-750, -601)) }))
    }
  }

  blocks = blocks_of(whole_track(source, -70.0), [whole_track(leaked, -70.0)])
  expect not blocks.any(block => block.board == :direct)
}

import ./board_sound { Block }
import ./plain_sources

table Scene    | board: BoardSound | has_voice: Bool {
  nobody       | :quiet            | false
  echo         | :leakage          | false
  soft_speaker | :quiet            | true
  speaker      | :leakage          | true
  chair        | :direct           | false
  both         | :direct           | true
}

// Each scene lasts for its number of milliseconds.
fn heard_in(scenes: [(Scene, Int)], min_interruption_ms: Size) -> Sources {
  var blocks = List<Block>(), has_voice = List<Bool>()
  for (scene, ms) in scenes {
    for start_ms in 0..ms by 20 {
      blocks.push(Block { ms: u8(min(20, ms - start_ms)), board: scene.board })
      has_voice.push(scene.has_voice)
    }
  }

  Sources(blocks, has_voice, talk.of_board(blocks, min_interruption_ms), min_interruption_ms)
}

fn tally_of(scenes: [(Scene, Int)]) -> Tally { count(heard_in(scenes, 300)) }

expect tally_of([]) == Tally {}

test "a gap between words is speaking, and a longer pause is silent" {
  expect tally_of([(:nobody, 100), (:speaker, 500), (:nobody, 300), (:speaker, 500), (:echo, 107)])
    == Tally { speaking_ms: 1300, silent_ms: 207 }
  expect tally_of([(:speaker, 500), (:nobody, 320), (:speaker, 500)])
    == Tally { speaking_ms: 1000, silent_ms: 320 }
}

test "a bump at the podium isn't speech" {
  expect tally_of([(:speaker, 80), (:nobody, 920)]) == Tally { silent_ms: 1000 }
}

test "the board interrupts whether or not the speaker yields" {
  expect tally_of([(:speaker, 1000), (:both, 200), (:nobody, 200), (:chair, 600), (:nobody, 100)])
    == Tally { speaking_ms: 1000, silent_ms: 100, interrupted_ms: 1000 }
}

test "a brief noise or a few clicks don't interrupt" {
  expect tally_of([(:speaker, 720), (:both, 280)]) == Tally { speaking_ms: 1000 }
  expect tally_of([(:speaker, 700), (:both, 300)])
    == Tally { speaking_ms: 700, interrupted_ms: 300 }
  expect tally_of([(:chair, 20), (:nobody, 280), (:chair, 20), (:nobody, 280), (:chair, 20)])
    == Tally { silent_ms: 620 }
}

test "the speaker's sound between a board member's words isn't an interruption" {
  expect tally_of([(:chair, 400), (each(Scene.speaker, Scene.soft_speaker), 200), (:chair, 400)])
    == Tally { speaking_ms: 200, interrupted_ms: 800 }
  expect tally_of([(:chair, 400), (:echo, 200), (:chair, 400)])
    == Tally { silent_ms: 200, interrupted_ms: 800 }
}

type ShortMs = Int where 0 <= it <= 700

test "stretches of talk match the model" (scenes: List<(Scene, ShortMs)>, min_sound_ms: ShortMs) {
  heard = heard_in(scenes.map(((scene, ms)) => (scene, Int(ms))), min_sound_ms)
  expect heard.board_talks == plain_sources.board_talk(heard.blocks, min_sound_ms)
}

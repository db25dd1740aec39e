table Scene    | board: BoardSound | podium_is_direct: Bool {
  nobody       | :quiet            | false
  echo         | :leakage          | false
  soft_speaker | :quiet            | true
  speaker      | :leakage          | true
  chair        | :direct           | false
  both         | :direct           | true
}

// Each scene lasts for its number of milliseconds.
fn blocks_of(scenes: [(Scene, Int)]) -> List<Block> {
  scenes.flat_map(((scene, ms)) => List.filled_by(ms.ceil_div(20), i => {
    Block {
      ms: u8(min(20, ms - 20 * i)),
      board: scene.board,
      podium_is_direct: scene.podium_is_direct,
    }
  }))
}

fn tally_of(scenes: [(Scene, Int)]) -> Tally { count(blocks_of(scenes), 300) }

expect tally_of([]) == Tally {}

test "a gap between words is speaking, and a longer pause is silent" {
  expect tally_of([(:nobody, 100), (:speaker, 500), (:nobody, 300), (:speaker, 500), (:echo, 107)])
    == Tally { speaking_ms: 1300, silent_ms: 207 }
  expect tally_of([(:speaker, 500), (:nobody, 320), (:speaker, 500)])
    == Tally { speaking_ms: 1000, silent_ms: 320 }
}

test "a bump at the podium isn't speech" {
  expect tally_of([(:speaker, 80), (:nobody, 920)]) == Tally { silent_ms: 1000 }
}

test "the board interrupts whether or not the speaker yields" {
  expect tally_of([(:speaker, 1000), (:both, 200), (:nobody, 200), (:chair, 600), (:nobody, 100)])
    == Tally { speaking_ms: 1000, silent_ms: 100, interrupted_ms: 1000 }
}

test "a brief noise or a few clicks don't interrupt" {
  expect tally_of([(:speaker, 720), (:both, 280)]) == Tally { speaking_ms: 1000 }
  expect tally_of([(:speaker, 700), (:both, 300)])
    == Tally { speaking_ms: 700, interrupted_ms: 300 }
  expect tally_of([(:chair, 20), (:nobody, 280), (:chair, 20), (:nobody, 280), (:chair, 20)])
    == Tally { silent_ms: 620 }
}

test "the speaker's sound between a board member's words isn't an interruption" {
  expect tally_of([(:chair, 400), (each(Scene.speaker, Scene.soft_speaker), 200), (:chair, 400)])
    == Tally { speaking_ms: 200, interrupted_ms: 800 }
  expect tally_of([(:chair, 400), (:echo, 200), (:chair, 400)])
    == Tally { silent_ms: 200, interrupted_ms: 800 }
}

// A slow model, which first groups the blocks that have sound, and then judges each group.
fn model_talking(blocks: [Block], min_sound_ms: Size) -> List<Bool> {
  var groups = List<List<Int>>(), previous: Int? = none
  for at, block in blocks {
    if block.board != :direct { continue }
    is_near = previous is some(last) and blocks[last + 1..at].sum(each => Int(each.ms)) <= 300
    if is_near { groups[groups.size - 1].push(at) } else { groups.push([at]) }
    previous = at
  }

  groups.retain(group => group.sum(at => Int(blocks[at].ms)) >= min_sound_ms)
  List.filled_by(blocks.size, at => groups.any(group => group[0] <= at <= group[group.size - 1]))
}

type ShortMs = Int where 0 <= it <= 700

test "stretches of talk match the model" (scenes: List<(Scene, ShortMs)>, min_sound_ms: ShortMs) {
  blocks = blocks_of(scenes.map(((scene, ms)) => (scene, Int(ms))))
  expect talk.of_board(blocks, min_sound_ms) == model_talking(blocks, min_sound_ms)
}

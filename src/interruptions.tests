import ./talk

table Scene | board: board_sound.BoardSound | has_voice: Bool | loudest: Place? {
  nobody    | :quiet                        | false           | none
  speaker   | :leakage                      | true            | none
  ann       | :direct                       | false           | 0
  bo        | :direct                       | true            | 1
  cy        | :direct                       | false           | 2
  di        | :direct                       | false           | 3
  ed        | :direct                       | false           | 4
}

// Each scene lasts for its number of milliseconds, from the start of a turn at `start_ms`. Only the
// turn's own start and end may be inside a block.
fn found_in(
  scenes: [(Scene, Int)],
  start_ms: Size = 0,
  excused: [Period] = [],
) -> List<Interruption> {
  var blocks = List<Block>(), has_voice = List<Bool>(), at_ms = start_ms
  for (scene, ms) in scenes {
    end_ms = at_ms + ms
    while at_ms < end_ms {
      next_ms = min((at_ms + 1).round_up(20), end_ms)
      blocks.push(Block { ms: u8(next_ms - at_ms), board: scene.board, loudest: scene.loudest })
      has_voice.push(scene.has_voice)
      at_ms = next_ms
    }
  }

  heard = Sources(blocks, has_voice, talk.of_board(blocks, 300), 300)
  find(Period { start_ms, end_ms: at_ms }, heard, excused)
}

// The start, end and interrupted time of each interruption.
fn times_in(scenes: [(Scene, Int)], start_ms: Size = 0) -> List<(Int, Int, Int)> {
  found_in(scenes, start_ms).map(each => {
    (Int(each.start_ms()), Int(each.end_ms()), each.interrupted_ms())
  })
}

fn tracks_in(scenes: [(Scene, Int)], start_ms: Size = 0) -> List<Place> {
  [only] = found_in(scenes, start_ms) else panic("there's one interruption")
  only.tracks
}

test "a speaker who's left alone has no interruptions" {
  expect times_in([(:speaker, 1000), (:ann, 280), (:nobody, 500)]).is_empty()
}

test "gaps of up to a second are joined, and left out of the time" {
  expect times_in([(:speaker, 100), (:ann, 400), (:speaker, 1000), (:bo, 300), (:nobody, 100)])
    == [(100, 1800, 700)]
  expect times_in([(:ann, 400), (:speaker, 1020), (:bo, 300)]) == [(0, 400, 400), (1420, 1720, 300)]
}

test "sound that's too brief to count doesn't bridge a gap, or earn credit" {
  expect times_in([(:ann, 300), (:nobody, 500), (:bo, 100), (:nobody, 500), (:ann, 300)]).size == 2
  expect tracks_in([(:ann, 300), (:nobody, 320), (:bo, 280), (:nobody, 320), (:ann, 300)]) == [0]
}

test "an interruption is cut at its turn's ends, to the millisecond" {
  expect times_in([(:ann, 507)], start_ms: 2015) == [(2015, 2522, 507)]
}

test "another track is listed from a quarter of the credit" {
  expect tracks_in([(:ann, 100), (:bo, 300)]) == [1, 0]
  expect tracks_in([(:ann, 99), (:bo, 300)], start_ms: 1) == [1]
}

test "a pause in the board's talk is nobody's credit" {
  expect tracks_in([(:bo, 300), (:nobody, 300), (:ann, 100)]) == [1, 0]
}

test "the track with the most credit is listed however little that is" {
  expect tracks_in([(:ann, 100), (:bo, 100), (:cy, 120), (:di, 100), (:ed, 100)]) == [2]
}

test "a tie in credit goes to the track that was given first" {
  expect tracks_in([(:di, 100), (:cy, 100), (:bo, 100), (:ann, 100)]) == [0, 1, 2, 3]
  expect tracks_in([(:ed, 100), (:di, 100), (:cy, 100), (:bo, 100), (:ann, 100)]) == [0]
}

test "a span excuses just the interrupted time in it, and changes nothing else" {
  scenes = [(Scene.ann, 400), (:speaker, 500), (:bo, 300)]
  [whole] = found_in(scenes) else panic("there's one interruption")
  (start_ms, end_ms, excused_ms) =
    each((395, 903, 8), (400, 900, 0), (0, 1199, 699), (0, 9000, 700))
  found = found_in(scenes, excused: [Period { start_ms, end_ms }])
  expect found == [Interruption { ..whole, excused_ms }]
  expect found[0].interrupted_ms() == 700 - excused_ms
}

// Measures a meeting's tracks on all cores. It keeps the levels that the turns need. The time
// between turns only bears on the backgrounds, which need little of it.
import cores
import ./background
import ./decibels { Decibels }
import ./echoes
import ./excerpts { Excerpt, Excerpts }
import ./gains { Gains }
import ./hearing
import ./levels { Blocks, are_apart, blocks_per_second, blocks_per_frame }
import ./packed_levels { PackedLevels }
import ./periods { Period, in_order }
import ./quiet_second { QuietSecond }
import ./track { Track, Tracks, has_gains }
import ./track_file { TrackFile }

// A gap that's shorter than this is read with the turns around it, as that costs less than a new
// piece.
const min_gap_blocks = blocks_per_second

data Piece { microphone: Size, blocks: Blocks }

// How many blocks before a turn are needed from a microphone. The first is the podium's.
fn lead_blocks(microphone: Size) -> Size {
  if microphone == 0 { echoes.echo_blocks } else { 0 }
}

spec fn first_needed(turn: Period, lead: Int) -> Int { max(turn.first_block() - lead, 0) }

spec fn keeps_turns(kept: Excerpts, turns: [Period], lead: Int) -> Bool {
  every turn in turns { kept.keeps(first_needed(turn, lead), turn.end_block()) }
}

spec fn have_backgrounds(tracks: Tracks, levels: [Decibels]) -> Bool {
  tracks.podium.background == levels.get(0)
    and every at, each in tracks.board { each.background == levels.get(at + 1) }
}

// The first file is the podium's, and the rest are the board's.
pub fn measure(
  files: [TrackFile],
  turns: [Period],
  quiet: QuietSecond? = none,
  gains: Gains? = none,
) -> Tracks {
  require files.size > 0, gains is none or gains?.list.size == files.size - 1
  proved require in_order(turns)
  proved require every file in files {
    every turn in turns { turn.end_ms <= file.length_ms() }
  }

  claim if succeeds {
    result.podium.length_ms == files[0].length_ms()
      and result.board.size == files.size - 1
      and every at, each in result.board { each.length_ms == files[at + 1].length_ms() }
  }

  claim if succeeds { has_gains(result.board, gains) }

  // All the levels that the turns need are kept.
  claim if succeeds {
    every turn in turns { hearing.has_levels(result.podium, result.board, turn) }
  }

  // The backgrounds are the guesses, unless a quiet second overrules them.
  claim if succeeds and quiet is none {
    last background.find returned levels and have_backgrounds(result, levels)
  }

  claim if succeeds and quiet is some(given) {
    last overrule(_, _, second) returned levels
      and second == given
      and have_backgrounds(result, levels)
  }

  var kept = read_excerpts(files, turns)
  guesses = background.find(kept, (microphone, blocks) => files[microphone].measure(blocks))
  backgrounds = if quiet is some(second) { overrule(guesses, files, second) } else { guesses }
  podium = Track {
    kept: kept.remove(0),
    length_ms: files[0].length_ms(),
    background: backgrounds[0],
  }

  var board = List<Track>()
  for at, each in take kept {
    invariant board.size == at and every place, track in board {
      track.length_ms == files[place + 1].length_ms() and keeps_turns(track.kept, turns, 0)
    }

    board.push(Track {
      kept: each,
      length_ms: files[at + 1].length_ms(),
      background: backgrounds[at + 1],
      given_gain: gains?.list[at],
    })
  }

  Tracks { podium, board }
}

// Takes the guesses once they're all made, since each depends on the others. So a track that's
// muted in the quiet second keeps just the background that it would have without one.
fn overrule(guesses: [Decibels], files: [TrackFile], second: QuietSecond) -> List<Decibels> {
  require guesses.size == files.size

  // Each track's background is what its own file shows in that second, or else its own guess.
  claim if succeeds {
    result.size == files.size and every at, level in result {
      any TrackFile.measure(file, blocks) returned heard {
        identical(file, files[at])
          and blocks == second.blocks()
          and level == (quiet_second.background(heard) else guesses[at])
      }
    }
  }

  var found = List<Decibels>()
  for at, file in files {
    found.push(quiet_second.background(file.measure(second.blocks())) else guesses[at])
  }

  found
}

fn read_excerpts(files: [TrackFile], turns: [Period]) -> List<Excerpts> {
  proved require in_order(turns)
  proved require every file in files {
    every turn in turns { turn.end_ms <= file.length_ms() }
  }

  claim if succeeds {
    result.size == files.size
      and every at, kept in result { keeps_turns(kept, turns, lead_blocks(at)) }
  }

  block_counts = files.map(file => file.block_count())
  pieces = needed_pieces(turns, block_counts)
  measured = cores.map(pieces, piece => {
    levels = PackedLevels(files[piece.microphone].measure(piece.blocks))
    Excerpt { first: piece.blocks.first, levels }
  })

  by_microphone(pieces, measured, block_counts)
}

spec fn is_read(pieces: [Piece], microphone: Int, block: Int) -> Bool {
  any piece in pieces { piece.microphone == microphone and piece.blocks.has(block) }
}

// Whether each microphone's pieces are in order, and none is empty or overlaps another.
spec fn pieces_are_apart(pieces: [Piece]) -> Bool {
  every later, piece in pieces {
    piece.blocks.first < piece.blocks.end and every earlier in 0..later {
      pieces[earlier].microphone != piece.microphone
        or pieces[earlier].blocks.end <= piece.blocks.first
    }
  }
}

// Gives each microphone the excerpts that were measured for its pieces.
fn by_microphone(
  pieces: [Piece],
  take measured: List<Excerpt>,
  block_counts: [Size],
) -> List<Excerpts> {
  proved require pieces_are_apart(pieces) and measured.size == pieces.size
  proved require every at, piece in pieces {
    measured[at].first == piece.blocks.first
      and measured[at].levels.size == piece.blocks.end - piece.blocks.first
  }

  claim result.size == block_counts.size
  claim every piece in pieces {
    piece.microphone < result.size
      and result[piece.microphone].keeps(piece.blocks.first, piece.blocks.end)
  }

  var lists = List.filled(block_counts.size, List<Excerpt>())
  for at, excerpt in take measured {
    invariant every piece in pieces[..at] {
      piece.microphone < lists.size and any each in lists[piece.microphone] {
        each.first == piece.blocks.first and each.first + each.levels.size == piece.blocks.end
      }
    }

    invariant every later in at..pieces.size {
      pieces[later].microphone >= lists.size or every each in lists[pieces[later].microphone] {
        each.first + each.levels.size <= pieces[later].blocks.first
      }
    }

    lists[pieces[at].microphone].push(excerpt)
  }

  spec all_lists = lists
  var kept = List<Excerpts>()
  for at, list in take lists {
    invariant kept.size == at and every i, each in kept { each.list == all_lists[i] }

    kept.push(Excerpts(list, block_counts[at]))
  }

  kept
}

// What to read of each track, which has its number of `block_counts`.
fn needed_pieces(turns: [Period], block_counts: [Size]) -> List<Piece> {
  proved require in_order(turns)
  proved require every count in block_counts {
    every turn in turns { turn.end_block() <= count }
  }

  claim pieces_are_apart(result)
  claim every microphone in 0..block_counts.size {
    every turn in turns {
      every block in first_needed(turn, lead_blocks(microphone))..turn.end_block() {
        is_read(result, microphone, block)
      }
    }
  }

  var pieces = List<Piece>()
  for microphone, count in block_counts {
    invariant pieces_are_apart(pieces) and every piece in pieces { piece.microphone < microphone }
    invariant every done in 0..microphone {
      every turn in turns {
        every block in first_needed(turn, lead_blocks(done))..turn.end_block() {
          is_read(pieces, done, block)
        }
      }
    }

    runs = needed_runs(turns, lead_blocks(microphone), count)
    pieces.append(pieces_of(microphone, runs))
  }

  // Cores that read the same file at once contend for its reference counts.
  pieces.sort_by(piece => piece.blocks.first)
  pieces
}

fn pieces_of(microphone: Size, runs: [Blocks]) -> List<Piece> {
  proved require are_apart(runs)
  claim pieces_are_apart(result) and every piece in result { piece.microphone == microphone }
  claim every run in runs {
    every block in run.first..run.end { is_read(result, microphone, block) }
  }

  var pieces = List<Piece>()
  for at, run in runs {
    invariant every piece in pieces { at > 0 and piece.blocks.end <= runs[at - 1].end }

    pieces.append(run.pieces().map(blocks => Piece { microphone, blocks }))
  }

  pieces
}

// Runs of whole frames that cover each turn, and the `lead` blocks before it.
fn needed_runs(turns: [Period], lead: Size, block_count: Size) -> List<Blocks> {
  proved require in_order(turns) and every turn in turns { turn.end_block() <= block_count }
  claim are_apart(result)
  claim every turn in turns {
    any run in result {
      run.first <= first_needed(turn, lead) and turn.end_block() <= run.end
    }
  }

  var runs = List<Blocks>()
  for at, turn in turns {
    invariant every run in runs {
      run.first <= first_needed(turns[at - 1], lead)
        and run.end <= min(turns[at - 1].end_block().round_up(blocks_per_frame), block_count)
    }

    first = max(turn.first_block() - lead, 0) / blocks_per_frame * blocks_per_frame
    end = min(turn.end_block().round_up(blocks_per_frame), block_count)
    if edit runs.last() is some(previous) and first < previous.end + min_gap_blocks {
      previous.end = end
    } else {
      runs.push(Blocks { first, end })
    }
  }

  runs
}

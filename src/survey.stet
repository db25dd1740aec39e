// Measures a meeting's tracks on all cores. It keeps the levels that the turns need. The time
// between turns only bears on the backgrounds, which need little of it.
import cores
import ./background
import ./excerpts { Excerpt, Excerpts }
import ./levels { Blocks, block_ms, blocks_per_second, blocks_per_span }
import ./packed_levels { PackedLevels }
import ./sources
import ./track { Track }
import ./track_file { TrackFile }
import ./turns { Turn }

// A gap that's shorter than this is read with the turns around it, as that costs less than a new
// piece.
const min_gap_blocks = blocks_per_second

data Piece { microphone: Size, blocks: Blocks }

// The first file is the podium's, and the turns are in order of time.
pub fn measure(files: [TrackFile], turns: [Turn]) -> List<Track> {
  claim if succeeds {
    result.size == files.size
      and every at, each in result { each.length_ms == files[at].length_ms() }
  }

  kept = read_excerpts(files, turns)
  backgrounds = background.find(kept, (microphone, blocks) => files[microphone].measure(blocks))
  var tracks = List<Track>()
  for at, each in take kept {
    tracks.push(Track { kept: each, length_ms: files[at].length_ms(), background: backgrounds[at] })
  }

  tracks
}

fn read_excerpts(files: [TrackFile], turns: [Turn]) -> List<Excerpts> {
  claim if succeeds { result.size == files.size }

  var pieces = List<Piece>()
  for microphone, file in files {
    lead_blocks = if microphone == 0 { sources.echo_blocks } else { 0 }
    for run in needed_runs(turns, lead_blocks, file.block_count()) {
      for blocks in run.pieces() { pieces.push(Piece { microphone, blocks }) }
    }
  }

  // Cores that read the same file at once contend for its reference counts.
  pieces.sort_by(piece => piece.blocks.first)
  measured = cores.map(pieces, piece => {
    levels = PackedLevels(files[piece.microphone].measure(piece.blocks))
    Excerpt { first: piece.blocks.first, levels }
  })

  var kept = files.map(file => Excerpts { list: [], block_count: file.block_count() })
  for at, excerpt in take measured { kept[pieces[at].microphone].list.push(excerpt) }
  kept
}

// Runs of whole spans that cover each turn, and the `lead_blocks` before it.
fn needed_runs(turns: [Turn], lead_blocks: Size, block_count: Size) -> List<Blocks> {
  var runs = List<Blocks>()
  for turn in turns {
    first = max(turn.start_ms / block_ms - lead_blocks, 0) / blocks_per_span * blocks_per_span
    end = min(turn.end_ms.ceil_div(block_ms).round_up(blocks_per_span), block_count)
    if edit runs.last() is some(previous) and first < previous.end + min_gap_blocks {
      previous.end = end
    } else {
      runs.push(Blocks { first, end })
    }
  }

  runs
}

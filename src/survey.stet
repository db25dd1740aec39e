// Measures a meeting's tracks on all cores.
import cores
import ./background
import ./excerpts { Excerpt, Excerpts }
import ./levels { Blocks }
import ./packed_levels { PackedLevels }
import ./track { Track }
import ./track_file { TrackFile }

data Piece { microphone: Size, blocks: Blocks }

pub fn measure(files: [TrackFile]) -> List<Track> {
  kept = read_excerpts(files)
  backgrounds = background.find(kept, (microphone, blocks) => files[microphone].measure(blocks))
  var tracks = List<Track>()
  for at, each in take kept {
    tracks.push(Track { kept: each, length_ms: files[at].length_ms(), background: backgrounds[at] })
  }

  tracks
}

fn read_excerpts(files: [TrackFile]) -> List<Excerpts> {
  var pieces = List<Piece>()
  for microphone, file in files {
    for blocks in (Blocks { first: 0, end: file.block_count() }).pieces() {
      pieces.push(Piece { microphone, blocks })
    }
  }

  // Cores that read the same file at once contend for its reference counts.
  pieces.sort_by(piece => piece.blocks.first)
  measured = cores.map(pieces, piece => {
    levels = PackedLevels(files[piece.microphone].measure(piece.blocks))
    Excerpt { first: piece.blocks.first, levels }
  })

  var kept = files.map(file => Excerpts { list: [], block_count: file.block_count() })
  for at, excerpt in take measured { kept[pieces[at].microphone].list.push(excerpt) }
  kept
}

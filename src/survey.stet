// Measures a meeting's tracks on all cores.
import cores
import ./packed_levels { PackedLevels }
import ./track { Excerpt, Track }
import ./track_file { TrackFile, blocks_per_piece }

data Piece { microphone: Size, first: Size, end: Size }

pub fn measure(files: [TrackFile]) -> List<Track> {
  var pieces = List<Piece>()
  for microphone, file in files {
    for first in 0..file.block_count() by blocks_per_piece {
      pieces.push(Piece {
        microphone,
        first,
        end: min(first + blocks_per_piece, file.block_count()),
      })
    }
  }

  // Cores that read the same file at once contend for its reference counts.
  pieces.sort_by(piece => piece.first)
  measured = cores.map(pieces, piece => {
    PackedLevels(files[piece.microphone].measure(piece.first, piece.end))
  })

  var tracks = files.map(_ => List<Excerpt>())
  for at, packed in take measured {
    tracks[pieces[at].microphone].push(Excerpt { first: pieces[at].first, levels: packed })
  }

  var found = List<Track>()
  for at, excerpts in take tracks {
    found.push(Track(excerpts, files[at].block_count(), files[at].length_ms()))
  }

  found
}

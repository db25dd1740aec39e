// Measures a meeting's tracks on all cores.
import cores
import ./decibels { Level }
import ./track { Track }
import ./track_file { TrackFile, blocks_per_piece }

data Piece { microphone: Size, first: Size, end: Size }

pub fn measure(files: [TrackFile]) -> List<Track> {
  var pieces = List<Piece>()
  for microphone, file in files {
    for first in 0..file.block_count() by blocks_per_piece {
      pieces.push(Piece {
        microphone,
        first,
        end: min(first + blocks_per_piece, file.block_count()),
      })
    }
  }

  // Cores that read the same file at once contend for its reference counts.
  pieces.sort_by(piece => piece.first)
  measured = cores.map(pieces, piece => files[piece.microphone].measure(piece.first, piece.end))
  var heard = files.map(_ => List<Level>())
  for at, piece in pieces { heard[piece.microphone].extend(measured[at]) }
  List.filled_by(files.size, at => Track(heard[at], files[at].length_ms()))
}

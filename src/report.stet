// The text that the command prints.
import unicode
import ./timecode
import ./track { Track }

pub fn tracks_table(names: [Text], tracks: [Track]) -> Text {
  require names.size == tracks.size

  var rows: List<List<Text>> = [["Track", "Length", "Background"]]
  for i, each in tracks {
    rows.push([names[i], timecode.format(each.length_ms), "{each.background} dB"])
  }

  unicode.format_table(rows, [:left, :right, :right])
}

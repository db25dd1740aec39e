// The command line, the input files and the exit codes.
import cli
import io
import system
import ./levels { Rate }
import ./report
import ./track { Track }
import ./track_file
import ./wav

const bad_input: u8 = 2
const output_lost: u8 = 3

// Measures the tracks of a public meeting. Tracks are mono 16-bit PCM, as WAV or with no header.
data Options {
  podium: cli.File,   // the podium microphone's track
  board: BoardFiles,  // a track for each of the board's microphones
  rate: Rate?,        // samples per second, for tracks that have no header
}

Options is cli.Cli { podium as "PODIUM", board as "BOARD" }

type BoardFiles = List<cli.File> where it.size > 0

data InputError { message: Text }

fn input_error(file: cli.File, problem: Str) -> InputError {
  InputError { message: "{file.text()}: {problem}" }
}

fn read_track(file: cli.File, raw_rate: Rate?) -> Track {
  track_file.read(file.path(), raw_rate) catch e {
    fail match e {
      io.Error(cause) => InputError { message: "{cause.unquoted()}" }
      track_file.Problem(problem) => input_error(file, problem.message)
      wav.Problem(problem) => input_error(file, problem.message)
    }
  }
}

fn run(options: Options) -> Text {
  var track_files: List<cli.File> = [options.podium]
  track_files.extend(options.board)
  tracks = track_files.map(file => read_track(file, options.rate))
  report.tracks_table(track_files.map(file => "{file.text()}"), tracks)
}

fn main() -> u8 {
  options = cli.read<Options>("comment-audit") catch e { return cli.report(e) }
  output = run(options) catch e {
    return io.report(bad_input, "comment-audit: {system.unquoted_line(e.message)}")
  }

  io.with_stdout(add => add(output)) catch e {
    return io.report(output_lost, "comment-audit: the output is incomplete: {e}")
  }

  0
}

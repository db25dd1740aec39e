// Runs the real main on meetings whose noise or gain is guessed wrongly.
import server/scenarios { CommandResult, run_command, write_file }
import ./main
import ./signals { to_pcm }

// At 50 samples a second, a sample is a block. Each amplitude is held for its number of blocks.
fn samples_of(parts: [(i16, Int)]) -> List<i16> {
  parts.flat_map(((amplitude, blocks)) => List.filled(blocks, amplitude))
}

fn write_track(name: Str, parts: [(i16, Int)]) { write_file(name, to_pcm(samples_of(parts))) }

fn run_audit(turn: Str, options: Str, tracks: Str = "podium.raw chair.raw") -> CommandResult {
  write_file("turns.csv", "speaker,start,end\n{turn}\n")
  run_command("--rate=50 {options} turns.csv {tracks}")
}

// A fan runs at the chair's microphone before Ann's turn. The chair talks softly for 4 s of it.
fn after_a_fan(options: Str) -> CommandResult {
  write_track("podium.raw", [(10, 600), (2048, 200), (30, 200)])
  write_track("chair.raw", [(120, 300), (10, 300), (100, 200), (300, 200)])
  run_audit("Ann,12,20", options)
}

test "a fan's background is warned of" with scenarios {
  expected = """
    Speaker        Start  Length  Speaking  Silent  Interrupted  Extension
    Ann      0:00:12.000  8.000s    4.000s  4.000s       0.000s     0.000s

    An interruption is at least 0.300s of the board's own sound.
    Interrupted time is given back, rounded up to a multiple of 1.000s.

    Microphone  Track            Length  Background
    podium      podium.raw  0:00:20.000    -70.3 dB
    board       chair.raw   0:00:20.000    -48.7 dB

    Warning: chair.raw has a loud background, so soft talk may be missed. See --quiet-at.
    Warning: chair.raw has a background unlike the podium's, so its gain is a guess. See --gains.

    """
  scenarios.run(main.main, autostart: false, () => {
    expect after_a_fan("") == CommandResult { stdout: expected }
  })
}

import cli
import io
import ./chart { Lathe }
import ./pitch { Count, Thread }

// Prints a wall chart of where to close a lathe's half nuts to catch the same thread again.
data Options {
  drive: Text,       // the drive screw's pitch, such as 6mm, 8tpi or 1/8in
  gears: Gears,      // the teeth on one of the dial's gears
  marks: Count,      // how many evenly spaced marks the dial has
  threads: Threads,  // a pitch such as 1.5mm or 13tpi, or 2mm:3 for three starts
}

Options is cli.Cli {
  drive as "--drive PITCH", gears as "--gear TEETH", marks as "--marks COUNT", threads as "THREAD"
}

type Gears = List<Count> where it.size > 0, "give at least one"
type Threads = List<Text> where it.size > 0, "give at least one"

fn read_lathe(options: Options) -> Lathe {
  drive = pitch.parse_pitch(options.drive) else fail cli.invalid(
    "threadchart",
    "--drive has to be a pitch above zero, such as 6mm, 8tpi or 1/8in",
  )
  Lathe { drive, gears: options.gears, marks: options.marks }
}

fn read_thread(text: Str) -> Thread {
  pitch.parse_thread(text) else fail cli.invalid(
    "threadchart",
    "{text} isn't a thread, such as 1.5mm, 13tpi, 1/8in or 2mm:3",
  )
}

fn requested_chart() -> Text {
  // A second --drive or --marks is a slip, and a chart for the wrong one would ruin parts.
  options = cli.read<Options>("threadchart", reject_repeats: true)
  chart.wall_chart(read_lathe(options), options.threads.map(text => read_thread(text)))
}

fn main() -> u8 {
  text = requested_chart() catch e { return cli.report(e) }
  io.write_stdout(text) catch e { return io.report(1, "threadchart: output was lost: {e}") }

  0
}

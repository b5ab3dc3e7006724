import cli
import io
import ./chart
import ./lathe { Lathe }
import ./mark_names { MarkName }
import ./pitch { Count, Length, Step, Thread }

// Prints a wall chart of where to close a lathe's half nuts to catch the same thread again.
// Threads that end in @LENGTH, as in 2mm:2@40mm, are the steps of a job. LENGTH is how far the
// carriage goes in one pass, in mm or in. A plan after the chart chooses the gears for the fewest
// changes, and gives each step's marks, longest wait and move back.
// With --plan-only, every thread has to be a step. How to count marks that have no names, and the
// lead of a thread with several starts, are still given above the plan. So are the directions for
// TOO FAR and the top slide, if the plan needs them.
data Options {
  drive: Text,       // the drive screw's pitch, such as 6mm, 8tpi or 1/8in
  gears: Gears,      // the teeth on one of the dial's gears
  marks: Count,      // how many evenly spaced marks: count every line on the dial, numbered or not
  names: Text?,      // what the marks are called, in order, such as 1,1.5,2,2.5
  travel: Text?,     // the carriage's room, such as 300mm or 12in; longer moves say TOO FAR
  rpm: Count?,       // the spindle's speed, to give a job's waits in seconds too
  plan_only: Bool,   // print the heading and the job's plan, without the chart's tables
  threads: Threads,  // a pitch such as 1.5mm or 13tpi, 2mm:3 for three starts, 2mm@40mm for a step
}

Options is cli.Cli {
  drive as "--drive PITCH",
  gears as "--gear TEETH",
  marks as "--marks COUNT",
  names as "--names LIST",
  travel as "--travel LENGTH",
  rpm as "--rpm COUNT",
  plan_only as "--plan-only",
  threads as "THREAD"
}

type Gears = List<Count> where it.size > 0, "give at least one"
type Threads = List<Text> where it.size > 0, "give at least one"

fn mistake(message: LogLine) -> cli.Error { cli.invalid("threadchart", message) }

fn read_lathe(options: Options) -> Lathe {
  drive = pitch.parse_pitch(options.drive)
    else fail mistake("--drive has to be a pitch above zero, such as 6mm, 8tpi or 1/8in")
  names = options.names.map(list => read_names(list, options.marks))
  travel = options.travel.map(text => read_travel(text))
  gears = Set.of(options.gears).keys()  // Each stays where it was first given.
  Lathe { drive, gears, marks: options.marks, names, travel, rpm: options.rpm }
}

fn read_names(list: Str, marks: Count) -> List<MarkName> {
  mark_names.parse(list, marks) catch fault { fail mistake("--names {fault.message}") }
}

fn read_travel(text: Str) -> Length {
  pitch.parse_length(text)
    else fail mistake("--travel has to be a length above zero, such as 300mm or 12in")
}

// Returns all of the threads, and then those that are the job's steps.
fn read_threads(options: Options, travel: Length?) -> (List<Thread>, List<Step>) {
  claim if succeeds {
    every step in result.1 { result.0.has(step.thread) }
  }

  var threads = List<Thread>(), steps = List<Step>()
  for text in options.threads {
    (thread, length) = read_thread(text)
    if length is some(pass) {
      check_pass_fits(text, pass, travel)
      steps.push(Step { thread, pass })
    } else if options.plan_only {
      fail mistake("{text} needs a pass length with --plan-only, such as 2mm@40mm")
    }

    threads.push(thread)
  }

  (threads, steps)
}

// Reads a thread and any pass length, as in 2mm:2@40mm. A thread with none is only charted.
fn read_thread(text: Str) -> (Thread, Length?) {
  (before, after) = text.cut('@')
  thread = pitch.parse_thread(before)
    else fail mistake("{text} isn't a thread, such as 1.5mm, 13tpi, 1/8in or 2mm:3")
  length = after else return (thread, none)
  pass = pitch.parse_length(length)
    else fail mistake("{text} needs a length above zero after the @, such as 40mm or 1.5in")
  (thread, pass)
}

fn check_pass_fits(text: Str, pass: Length, travel: Length?) {
  if travel is some(room) and not pitch.fits(pass.millimeters(), room) {
    fail mistake("{text} has a pass that's longer than --travel")
  }
}

fn check_rpm_is_used(lathe: Lathe, steps: [Step]) {
  if lathe.rpm is not none and steps.is_empty() {
    fail mistake("--rpm needs a thread with a pass length, such as 2mm@40mm")
  }
}

fn check_size(lathe: Lathe, threads: [Thread]) {
  claim succeeds
    == every thread in threads { lathe.marks * thread.starts <= chart.max_marks_times_starts }

  if threads.any(thread => thread.starts > chart.max_marks_times_starts / lathe.marks) {
    fail mistake("--marks times a thread's starts can be at most {chart.max_marks_times_starts}")
  }
}

fn requested_chart() -> Text {
  // A second --drive or --marks is a slip, and a chart for the wrong one would ruin parts.
  options = cli.read<Options>("threadchart", reject_repeats: true)
  lathe = read_lathe(options)
  (threads, steps) = read_threads(options, lathe.travel)
  check_rpm_is_used(lathe, steps)
  check_size(lathe, threads)

  if options.plan_only {
    chart.plan_sheet(lathe, steps)
  } else {
    chart.wall_chart(lathe, threads, steps)
  }
}

fn main() -> u8 {
  text = requested_chart() catch e { return cli.report(e) }
  io.write_stdout(text) catch e { return io.report(1, "threadchart: output was lost: {e}") }

  0
}

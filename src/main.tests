// The command line's refusals and help, and the helpers for every test that runs the command.
import server/scenarios { CommandResult, run_command }

pub const inch_lathe = "--drive 8tpi --gear 32 --marks 8"

// Each file is a whole output, named for what it shows. A "sheet" is printed with --plan-only.
const expected_outputs = embed "../test/charts/"

pub fn with_tool(scene: fn()) { scenarios.run(main, autostart: false, scene) }

pub fn printed(name: Str) -> CommandResult {
  file = expected_outputs.first_where(file => file.0 == "{name}.txt")
    else panic("a test's expected output exists")
  CommandResult { stdout: file.1.utf8_lossy() }
}

pub fn refusal(message: Str) -> CommandResult {
  CommandResult { exit_code: 2, stderr: "threadchart: {message} (see --help)\n" }
}

test "a mistake prints no chart" with scenarios {
  with_tool(() => {
    expect run_command("") == refusal("--drive is needed")
    expect run_command(inch_lathe) == refusal("THREAD: give at least one")
    expect run_command("--drive 8tpi --marks 8 1mm") == refusal("--gear: give at least one")
    expect run_command("{inch_lathe} --gear 0 1mm") == refusal("--gear must be at least 1")
    expect run_command("--drive 8tpi --gear 32 --marks 0 1mm")
      == refusal("--marks must be at least 1")
    expect run_command("{inch_lathe} --drive 6mm 1mm") == refusal("--drive was given twice")
    expect run_command("--drive 8 --gear 32 --marks 8 1mm")
      == refusal("--drive has to be a pitch above zero, such as 6mm, 8tpi or 1/8in")
    expect run_command("{inch_lathe} 1mm 13")
      == refusal("\"13\" isn't a thread, such as 1.5mm, 13tpi, 1/8in or 2mm:3")
  })
}

test "the travel is one length" with scenarios {
  with_tool(() => {
    expect run_command("{inch_lathe} --travel {each("300", "0mm", "-1mm", "8tpi", "''")} 1mm")
      == refusal("--travel has to be a length above zero, such as 300mm or 12in")
    expect run_command("{inch_lathe} --travel 1in --travel 1in 1mm")
      == refusal("--travel was given twice")
  })
}

test "a step needs a thread, and a length that fits the travel" with scenarios {
  lathe = "--drive 6mm --gear 14 --marks 2"
  step = each("1.5mm@8tpi", "1.5mm@", "1.5mm@40", "1.5mm@0mm", "2mm@40mm:2", "2mm@4mm@4mm")
  with_tool(() => {
    expect run_command("{lathe} {step}")
      == refusal("\"{step}\" needs a length above zero after the @, such as 40mm or 1.5in")
    expect run_command("{lathe} 2@40mm")
      == refusal("\"2@40mm\" isn't a thread, such as 1.5mm, 13tpi, 1/8in or 2mm:3")
    expect run_command("{lathe} --travel 1in 1.5mm@25.401mm")
      == refusal("\"1.5mm@25.401mm\" has a pass that's longer than --travel")
  })
}

test "the speed is one whole number, and needs a step" with scenarios {
  lathe = "--drive 6mm --gear 14 --marks 2"
  with_tool(() => {
    expect run_command("{lathe} --rpm 120 1.5mm")
      == refusal("--rpm needs a thread with a pass length, such as 2mm@40mm")
    expect run_command("{lathe} --rpm 0 1mm@9mm") == refusal("--rpm must be at least 1")
    expect run_command("{lathe} --rpm 1.5 1mm@9mm") == refusal("--rpm has to be an integer")
    expect run_command("{lathe} --rpm 60 --rpm 60 1mm@9mm") == refusal("--rpm was given twice")
  })
}

test "a plan by itself refuses the first thread that isn't a step" with scenarios {
  (threads, first) = each(
    ("1.75mm@25mm 3.5mm 2mm@10mm", "3.5mm"),
    ("1.25mm", "1.25mm"),
    ("1mm@9mm 2mm:3 4mm", "2mm:3"),
    ("--rpm 120 1.25mm", "1.25mm"),
  )
  with_tool(() => {
    expect run_command("--drive 6mm --gear 14 --marks 2 --names A,B --plan-only {threads}")
      == refusal("\"{first}\" needs a pass length with --plan-only, such as 2mm@40mm")
  })
}

test "--plan-only takes no value, and lifts no limit" with scenarios {
  lathe = "--drive 6mm --gear 14 --marks 101"
  with_tool(() => {
    expect run_command("{lathe} --plan-only=no 1mm@9mm")
      == refusal("--plan-only doesn't take a value")
    expect run_command("{lathe} --plan-only 2mm:9901@9mm")
      == refusal("--marks times a thread's starts can be at most 1000000")
  })
}

test "a count that's far too large is refused, and doesn't hang" with scenarios {
  counts = each(
    "--marks 9223372036854775807 2mm",
    "--marks 8 1mm:125001",
    "--marks 8 2mm:3333333333",
    "--marks 8 1mm 2mm:9223372036854775807",
    "--marks 1000000 6mm:100000",
    "--marks 101 2mm:9901",  // This is one over the limit. test/size.sh runs at it.
  )
  with_tool(() => {
    expect run_command("--drive 6mm --gear 14 {counts}")
      == refusal("--marks times a thread's starts can be at most 1000000")
  })
}

test "of several mistakes, the one in the earliest thread is reported" with scenarios {
  (threads, message) = each(
    ("1mm@2in x", "\"1mm@2in\" has a pass that's longer than --travel"),
    ("--plan-only 1mm x", "\"1mm\" needs a pass length with --plan-only, such as 2mm@40mm"),
    ("2@40 1mm@2in", "\"2@40\" isn't a thread, such as 1.5mm, 13tpi, 1/8in or 2mm:3"),

    // What depends on all of the threads comes after that, with the limit last.
    ("--rpm 60 1mm:125001 13", "\"13\" isn't a thread, such as 1.5mm, 13tpi, 1/8in or 2mm:3"),
    ("--rpm 60 1mm:125001", "--rpm needs a thread with a pass length, such as 2mm@40mm"),
  )
  with_tool(() => {
    expect run_command("{inch_lathe} --travel 1in {threads}") == refusal(message)
  })
}

test "the help explains a job and the travel" with scenarios {
  with_tool(() => {
    topic = each("@LENGTH", "--travel LENGTH", "--rpm COUNT", "TOO FAR", "--plan-only")
    expect run_command("--help").stdout.contains(topic)
  })
}

// A machinist who counts one way for --marks and another at the lathe closes on the wrong line.
test "the help, the chart and the plan by itself all count every line on the dial" with scenarios {
  (arguments, start, end) = each(
    ("--help", "\n  --marks ", "\n"),
    ("{inch_lathe} 13tpi", "\nMARK NUMBERS: ", "\n\n"),
    ("{inch_lathe} --plan-only 13tpi@1in", "\nMARK NUMBERS: ", "\n\n"),
  )
  with_tool(() => {
    text = run_command(arguments).stdout
    (_, some(rest)) = text.cut_text(start) else panic("each says how to count the marks")
    (how, _) = rest.cut_text(end)
    expect how.contains("count every line") and how.contains("numbered or not")
  })
}

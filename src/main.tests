import server/scenarios { CommandResult, run_command }

const inch_lathe = "--drive 8tpi --gear 32 --marks 8"

// Each file is a whole output, named for what it shows. A "sheet" is printed with --plan-only.
const expected_outputs = embed "../test/charts/"

fn with_tool(scene: fn()) { scenarios.run(main, autostart: false, scene) }

fn printed(name: Str) -> CommandResult {
  file = expected_outputs.first_where(file => file.0 == "{name}.txt")
    else panic("a test's expected output exists")
  CommandResult { stdout: file.1.utf8_lossy() }
}

fn refusal(message: Str) -> CommandResult {
  CommandResult { exit_code: 2, stderr: "threadchart: {message} (see --help)\n" }
}

test "a whole chart for an inch lathe" with scenarios {
  with_tool(() => {
    expect run_command("{inch_lathe} --gear 40 12tpi 13tpi 11.5tpi 1mm 1.5mm")
      == printed("chart_of_inch_and_metric_threads")
  })
}

test "a whole chart of threads with several starts" with scenarios {
  with_tool(() => {
    expect run_command("--drive 6mm --gear 14 --gear 20 --marks 4 1.75mm 2mm:4 3mm:4 13tpi:2")
      == printed("chart_of_every_method")
  })
}

test "five starts and eight get their lead and a row for every groove" with scenarios {
  with_tool(() => {
    expect run_command("--drive 6mm --gear 20 --marks 4 2mm:5") == printed("chart_of_five_starts")
    expect run_command("--drive 4tpi --gear 16 --marks 8 16tpi:8")
      == printed("chart_of_eight_starts")
  })
}

test "a chart that numbers the marks says how to count them, even if none works" with scenarios {
  with_tool(() => {
    expect run_command("{inch_lathe} 10tpi:2") == printed("chart_says_how_to_count")
    expect run_command("--drive 8tpi --gear 32 --marks 2 1.5mm")
      == printed("chart_says_how_to_count_with_no_safe_mark")
  })
}

test "named marks and a dial's only mark need no counting" with scenarios {
  with_tool(() => {
    expect run_command("{inch_lathe} --names 1,1.5,2,2.5,3,3.5,4,4.5 10tpi:2")
      == printed("chart_with_engraved_names")
    expect run_command("--drive 6mm --gear 14 --marks 2 --names 1,2 4mm")
      == printed("chart_with_names_that_match_the_count")
    expect run_command("--drive 6mm --gear 14 --marks 1 1.75mm")
      == printed("chart_names_an_only_mark")
  })
}

test "a gear that's given twice is charted once" with scenarios {
  with_tool(() => {
    expect run_command("{inch_lathe} --gear 32 13tpi") == run_command("{inch_lathe} 13tpi")
    expect run_command("{inch_lathe} --gear 16 --gear 32 10tpi:2 13tpi@1in")
      == printed("chart_has_a_repeated_gear_once")
  })
}

// Each of these picks one of the gears that come before it.
type Repeats = List<Position> where it.size <= 3

test "giving a gear again never changes what's printed" (repeats: [Repeats; 3]) with scenarios {
  gears = [20, 14, 16]
  var once = "", repeated = ""
  for at, teeth in gears {
    once.add(" --gear {teeth}")
    repeated.add(" --gear {teeth}")
    for pick in repeats[at] { repeated.add(" --gear {gears[pick % (at + 1)]}") }
  }

  job = "--drive 6mm --marks 2 {each("", "--plan-only")} 1mm@9mm 2mm:2@9mm 1.25mm@9mm"
  with_tool(() => {
    expected = run_command(job + once)
    expect expected.exit_code == 0 and run_command(job + repeated) == expected
  })
}

test "a mistake prints no chart" with scenarios {
  with_tool(() => {
    expect run_command("") == refusal("--drive is needed")
    expect run_command(inch_lathe) == refusal("THREAD: give at least one")
    expect run_command("--drive 8tpi --marks 8 1mm") == refusal("--gear: give at least one")
    expect run_command("{inch_lathe} --gear 0 1mm") == refusal("--gear must be at least 1")
    expect run_command("--drive 8tpi --gear 32 --marks 0 1mm")
      == refusal("--marks must be at least 1")
    expect run_command("{inch_lathe} --drive 6mm 1mm") == refusal("--drive was given twice")
    expect run_command("--drive 8 --gear 32 --marks 8 1mm")
      == refusal("--drive has to be a pitch above zero, such as 6mm, 8tpi or 1/8in")
    expect run_command("{inch_lathe} 1mm 13")
      == refusal("\"13\" isn't a thread, such as 1.5mm, 13tpi, 1/8in or 2mm:3")
  })
}

test "the chart calls marks by their names" with scenarios {
  with_tool(() => {
    text = run_command("--drive 8tpi --gear 16 --marks 4 --names イ,1½,ロ,2½ 13tpi 10tpi:2").stdout
    expect text.contains("Dial         4 marks, evenly spaced: イ, 1½, ロ, 2½\n")
    expect text.contains("13 tpi            16    イ, ロ      25.4 mm = 1 in\n")
    expect text.contains("take the first pass on mark イ.")
    expect text.contains("                2       1½, 2½                  0 mm\n")
  })
}

test "each mark needs a name of its own" with scenarios {
  lathe = "--drive 6mm --gear 14 --marks 2 1mm --names"
  with_tool(() => {
    expect run_command("{lathe} {each("a", "a,b,c", "a,b,")}")
      == refusal("--names needs one name for each mark")
    expect run_command("{lathe} {each("a,", "a,\u{200b}", "a,b\u{1b}")}")
      == refusal("--names has a name that's blank or can't be printed")
    expect run_command("{lathe} {each("a,a", "a,A", "1,１")}")
      == refusal("--names has two names that look alike")
  })
}

// Only the first mark is safe here, and a chart that called it "any mark" would ruin the part.
test "a name can't pass for the chart's own words, or for two names" with scenarios {
  name = each("any mark", "Any Mark", "ａｎｙ mark", "KEEP THE DRIVE ENGAGED", "a，b")
  with_tool(() => {
    expect run_command("--drive 8tpi --gear 32 --marks 2 --names '{name},b' 2.25tpi")
      == refusal("--names has a name that looks like the chart's own words, or like two names")
  })
}

test "spaces, punctuation and unseen characters don't disguise a name" with scenarios {
  passing = "a name that looks like the chart's own words, or like two names"
  (names, fault) = each(
    ("any  mark,b", passing),
    ("any mark.,b", passing),
    ("イ、ロ,ロ", passing),
    ("赤 1,赤1", "two names that look alike"),
    ("\u{2800},b", "a name that's blank or can't be printed"),
    ("\u{3099},b", "a name that's blank or can't be printed"),
  )
  with_tool(() => {
    expect run_command("--drive 8tpi --gear 32 --marks 2 --names '{names}' 2.25tpi")
      == refusal("--names has {fault}")
  })
}

test "an overline or a lone accent doesn't disguise the chart's own words" with scenarios {
  names = each(
    "any‾mark,B",
    "keep‾the‾drive‾engaged,B",
    "any￣mark,B",
    "any mark´,B",
    "any mark¨,B",
    "any\u{2017}mark,B",
    "any\u{fe4c}mark,B",
    "A,keep\u{fe49}the\u{fe49}drive\u{fe49}engaged´",
  )
  with_tool(() => {
    expect run_command("--drive 6mm --gear 14 --marks 2 --names '{names}' 4mm")
      == refusal("--names has a name that looks like the chart's own words, or like two names")
  })
}

test "an accent still tells two names apart" with scenarios {
  with_tool(() => {
    expect run_command("--drive 6mm --gear 14 --marks 4 --names A,A´,カ,ガ 2mm")
      == printed("chart_with_accented_names")
  })
}

// Ways to retype a name that leave it reading the same.
type Position = Int where 0 <= it < 32
type Retyping = space(Position) | wide_space(Position) | capital(Position) | full_width(Position)

fn retyped(name: Str, changes: [Retyping]) -> Text {
  var chars = name.char_list()
  for change in changes {
    match change {
      :space(at) => chars.insert(at % (chars.size + 1), ' ')
      :wide_space(at) => chars.insert(at % (chars.size + 1), '\u{3000}')
      :capital(at) => chars[at % chars.size] = unicode.upper_char(chars[at % chars.size])
      :full_width(at) => chars[at % chars.size] = full_width(chars[at % chars.size])
    }
  }

  chars.map(c => "{c}").join("")
}

fn full_width(c: Char) -> Char {
  if c is not '!'..='~' { return c }
  Char.of(u32(Int(c) + 0xfee0)) else panic("each of those has a full-width form")
}

test "a name that reads as something else is refused" (changes: List<Retyping>) {
  name = each("any mark", "keep the drive engaged", "line 1", "a，b", "イ、ロ", "イ､ロ", "\u{2800}")
  expect read_names("line 1,{retyped(name, changes)}", 2) fails _
}

test "punctuation doesn't hide the chart's own words" (at: Position, changes: List<Retyping>) {
  var name: Text = each("any mark", "keep the drive engaged")
  name.insert(at % (name.size + 1), each(".", "-", "_", "*", "。", "・", "「"))
  expect read_names("line 1,{retyped(name, changes)}", 2) fails _
}

fn chars_in(category: Str) -> List<Char> {
  ranges = unicode.category_ranges(category) else panic("a test's category exists")
  var chars = List<Char>()
  for range in ranges.chunks(2) {
    for code in range[0]..=range[1] {
      chars.push(Char.of(u32(code)) else panic("a test's category has no surrogates"))
    }
  }

  chars
}

// Unicode calls these letters, though they print as accents and apostrophes.
const accent_like_letters = "ˆˇˉˊ\u{2cb}ˍˎˏˬⸯꞈʹ\u{2ba}ʻʼˈ\u{2ee}ͺﾞﾟ\u{fe70}"

fn all_decorations() -> List<Text> {
  signs = chars_in("P") + chars_in("S") + accent_like_letters.char_list()
  signs.map(c => "{c}") + chars_in("M").map(accent => " {accent}")
}

const decorations = all_decorations()

test "no punctuation mark, symbol or lone accent gets the chart's own words through" {
  phrase = each("any mark", "keep the drive engaged")
  for sign in decorations {
    for name in [sign + phrase, phrase.replace(" ", sign), phrase + sign] {
      expect read_names("B,{name}", 2) fails _
    }
  }
}

// A symbol such as ⓐ can stand for a letter, or be one more decoration.
type Disguise = decoration(Position, u16) | extra_circled(Position, u8) | circled(Position)

const circled_letters = "ⓐⓑⓒⓓⓔⓕⓖⓗⓘⓙⓚⓛⓜⓝⓞⓟⓠⓡⓢⓣⓤⓥⓦⓧⓨⓩ".char_list().map(c => "{c}")

fn circled(part: Str) -> Text {
  if part[0] is 'a'..='z' { circled_letters[part[0] - 'a'] } else { part }
}

test "no mix of them gets the chart's own words through" (disguises: List<Disguise>) {
  var parts = each("any mark", "keep the drive engaged").char_list().map(c => "{c}")
  for disguise in disguises {
    places = parts.size + 1
    match disguise {
      :decoration(at, pick) => parts.insert(at % places, decorations[pick % decorations.size])
      :extra_circled(at, pick) => parts.insert(at % places, circled_letters[pick % 26])
      :circled(at) => parts[at % parts.size] = circled(parts[at % parts.size])
    }
  }

  expect read_names("B,{parts.join("")}", 2) fails _
}

test "a letter, a digit or an accent on a letter makes other words" {
  name = each(
    "many mark",
    "any‾marks",
    "any mark 2",
    "any markア",
    "ány mark",
    "any mark\u{301}",
    "any‾mar",
    "´",
    "™",
  )
  expect read_names("B,{name}", 2) == ["B", name]
}

test "a name that reads as itself is kept as it was typed" (changes: List<Retyping>) {
  name = retyped(each("line 2", "line 1.", "line -1", "any", "が", "○", "▲", "-", "|"), changes)
  expect read_names("line 1,か,●,{name}", 4) == ["line 1", "か", "●", copy unicode.trim(name)]
}

test "a count that's far too large is refused, and doesn't hang" with scenarios {
  counts = each(
    "--marks 9223372036854775807 2mm",
    "--marks 8 1mm:125001",
    "--marks 8 2mm:3333333333",
    "--marks 8 1mm 2mm:9223372036854775807",
    "--marks 1000000 6mm:100000",
    "--marks 101 2mm:9901",  // This is one over the limit. test/size.sh runs at it.
  )
  with_tool(() => {
    expect run_command("--drive 6mm --gear 14 {counts}")
      == refusal("--marks times a thread's starts can be at most 1000000")
  })
}

test "a move beyond the travel is too far, and one that equals it fits" with scenarios {
  with_tool(() => {
    expect run_command("{inch_lathe} --travel 7.5in 1.5mm 1.5mm:3")
      == printed("chart_with_moves_at_and_beyond_the_travel")
    expect run_command("{inch_lathe} --travel 190.4999999999999999999999mm 1.5mm").stdout
      .contains("190.5 mm = 7.5 in\n{" ".repeat(38)}TOO FAR\n")
  })
}

test "a top slide setting, a pitch and a lead are never too far" with scenarios {
  with_tool(() => {
    text = run_command("--drive 6mm --gear 14 --marks 2 --travel 1mm 2mm:3").stdout
    (_, some(grooves)) = text.cut_text("GROOVES OF") else panic("it has three starts")
    expect grooves.contains(" 4 mm\n") and not grooves.contains("TOO FAR")
  })
}

test "a mark may be named TOO FAR" with scenarios {
  with_tool(() => {
    text = run_command("--drive 6mm --gear 14 --marks 1 --names 'TOO FAR' --travel 1in 2mm").stdout
    expect text.contains("2 mm    14    TOO FAR     6 mm\n")
  })
}

test "the travel is one length" with scenarios {
  with_tool(() => {
    expect run_command("{inch_lathe} --travel {each("300", "0mm", "-1mm", "8tpi", "''")} 1mm")
      == refusal("--travel has to be a length above zero, such as 300mm or 12in")
    expect run_command("{inch_lathe} --travel 1in --travel 1in 1mm")
      == refusal("--travel was given twice")
  })
}

test "the threads that have a pass length are the job's steps" with scenarios {
  lathe = "{inch_lathe} --gear 16 --names 1,1.5,2,2.5,3,3.5,4,4.5 --travel 50.8mm"
  with_tool(() => {
    expect run_command("{lathe} 13tpi@1.5in 12tpi 11tpi@2in")
      == printed("plan_skips_a_thread_with_no_pass")
  })
}

test "a step has a row for every groove, even if no mark works" with scenarios {
  lathe = "--drive 6mm --gear 12 --marks 12 --travel 100mm"
  with_tool(() => {
    expect run_command("{lathe} 1.75mm:2@90mm 6mm@1/2in 3mm:4@96mm")
      == printed("plan_has_a_row_for_every_groove")
  })
}

test "a step needs a thread, and a length that fits the travel" with scenarios {
  lathe = "--drive 6mm --gear 14 --marks 2"
  step = each("1.5mm@8tpi", "1.5mm@", "1.5mm@40", "1.5mm@0mm", "2mm@40mm:2", "2mm@4mm@4mm")
  with_tool(() => {
    expect run_command("{lathe} {step}")
      == refusal("\"{step}\" needs a length above zero after the @, such as 40mm or 1.5in")
    expect run_command("{lathe} 2@40mm")
      == refusal("\"2@40mm\" isn't a thread, such as 1.5mm, 13tpi, 1/8in or 2mm:3")
    expect run_command("{lathe} --travel 1in 1.5mm@25.401mm")
      == refusal("\"1.5mm@25.401mm\" has a pass that's longer than --travel")
  })
}

test "a gear that needs no top slide wins, and its wait is rounded up" with scenarios {
  with_tool(() => {
    expect run_command("--drive 6mm --gear 16 --gear 14 --marks 2 --rpm 120 2mm:2@40mm")
      == printed("plan_avoids_the_top_slide")
  })
}

test "a gear is chosen for later steps too, and stays on where no mark works" with scenarios {
  lathe = "--drive 6mm --gear 14 --gear 16 --gear 20 --marks 2 --travel 300mm --rpm 100"
  steps = "1.5mm@30mm 1.25mm@31mm 19tpi@15mm 0.8mm@12mm 1mm@10mm 1.75mm@42mm"
  with_tool(() => {
    expect run_command("{lathe} {steps}") == printed("plan_chooses_for_later_steps")
  })
}

test "the speed is one whole number, and needs a step" with scenarios {
  lathe = "--drive 6mm --gear 14 --marks 2"
  with_tool(() => {
    expect run_command("{lathe} --rpm 120 1.5mm")
      == refusal("--rpm needs a thread with a pass length, such as 2mm@40mm")
    expect run_command("{lathe} --rpm 0 1mm@9mm") == refusal("--rpm must be at least 1")
    expect run_command("{lathe} --rpm 1.5 1mm@9mm") == refusal("--rpm has to be an integer")
    expect run_command("{lathe} --rpm 60 --rpm 60 1mm@9mm") == refusal("--rpm was given twice")
  })
}

test "the plan is printed by itself only when that's asked for" with scenarios {
  lathe = "--drive 6mm --gear 14 --marks 2 --names A,B"
  with_tool(() => {
    expect run_command("{lathe} --plan-only 1.75mm@25mm") == printed("sheet_has_only_the_plan")
    expect run_command("{lathe} 1.75mm@25mm") == printed("plan_follows_its_chart")
  })
}

test "a plan by itself has the travel's warnings and the waits in seconds" with scenarios {
  metric = "--drive 6mm --gear 14 --gear 15 --gear 20 --marks 4 --names A,B,C,D"
  steps = "1.25mm@30mm 1.75mm@25mm 2mm@60mm 13tpi@1in"
  inch = "{inch_lathe} --names 1,1.5,2,2.5,3,3.5,4,4.5"
  with_tool(() => {
    expect run_command("--plan-only {metric} --rpm 120 --travel 300mm {steps}")
      == printed("sheet_with_seconds_and_too_far")
    expect run_command("{inch} --travel 2in 13tpi@1.5in 11.5tpi@3/4in --plan-only")
      == printed("sheet_with_an_inch_travel")
    expect run_command("--drive 4mm --gear 15 --marks 1 --rpm 70 --plan-only 1.5mm@20mm")
      == printed("sheet_with_seconds_for_an_only_mark")
  })
}

test "a plan by itself still says how to count the marks, and gives each lead" with scenarios {
  with_tool(() => {
    text = run_command("{inch_lathe} --plan-only 10tpi:2@1in 13tpi@1in 16tpi:8@1in").stdout
    expect text.cut_text("JOB PLAN: 3 steps").0 == """
      CATCH THE SAME THREAD AGAIN

      Drive screw  8 tpi
      Dial         8 marks, evenly spaced
      Dial gears   32 teeth

      MARK NUMBERS: Pick one line on the dial as mark 1, and count every line as it
        comes up, numbered or not, to mark 8. The engraved numbers may differ.

      LEAD OF 10 tpi, 2 starts: 5.08 mm = 0.2 in
      LEAD OF 16 tpi, 8 starts: 12.7 mm = 0.5 in

      TOP SLIDE: Set it parallel to the bed, and zero it on groove 1. Advance it
        the way that the carriage goes when moving it brings up the marks in order.


      """
  })
}

test "a step with several starts warns that its move back keeps to one groove" with scenarios {
  lathe = "--drive 6mm --gear 14 --marks 2 --names A,B"
  with_tool(() => {
    expect run_command("{lathe} --plan-only 2mm:2@40mm") == printed("sheet_warns_of_one_groove")

    // A thread that's only charted has no move back.
    expect run_command("{lathe} 2mm:2 2mm@40mm").stdout
      .ends_with("\n\nMOVE BACK: In place of the marks, and only with the spindle stopped.\n")
  })
}

test "a plan by itself explains its top slide settings and TOO FAR" with scenarios {
  metric = "--drive 6mm --gear 14 --marks 2 --travel 300mm"
  inch = "--drive 8tpi --gear 32 --marks 1 --travel 30in"
  with_tool(() => {
    expect run_command("{metric} --plan-only 1mm:2@20mm 13tpi@20mm")
      == printed("sheet_explains_too_far_and_top_slide")
    expect run_command("{inch} --plan-only 13tpi@1in 1.5mm:2@20mm")
      == printed("sheet_explains_top_slide_with_no_safe_mark")
  })
}

test "neither a mark named TOO FAR nor a move that just fits needs directions" with scenarios {
  lathe = "--drive 6mm --gear 14 --marks 2 --names 'TOO FAR,B' --travel 48mm"
  with_tool(() => {
    expect run_command("{lathe} --plan-only 4mm@40mm") == printed("sheet_needs_no_directions")
  })
}

test "a plan by itself refuses the first thread that isn't a step" with scenarios {
  (threads, first) = each(
    ("1.75mm@25mm 3.5mm 2mm@10mm", "3.5mm"),
    ("1.25mm", "1.25mm"),
    ("1mm@9mm 2mm:3 4mm", "2mm:3"),
    ("--rpm 120 1.25mm", "1.25mm"),
  )
  with_tool(() => {
    expect run_command("--drive 6mm --gear 14 --marks 2 --names A,B --plan-only {threads}")
      == refusal("\"{first}\" needs a pass length with --plan-only, such as 2mm@40mm")
  })
}

test "--plan-only takes no value, and lifts no limit" with scenarios {
  lathe = "--drive 6mm --gear 14 --marks 101"
  with_tool(() => {
    expect run_command("{lathe} --plan-only=no 1mm@9mm")
      == refusal("--plan-only doesn't take a value")
    expect run_command("{lathe} --plan-only 2mm:9901@9mm")
      == refusal("--marks times a thread's starts can be at most 1000000")
  })
}

test "the help explains a job and the travel" with scenarios {
  with_tool(() => {
    topic = each("@LENGTH", "--travel LENGTH", "--rpm COUNT", "TOO FAR", "--plan-only")
    expect run_command("--help").stdout.contains(topic)
  })
}

test "the help for --marks says to count the lines that have no number too" with scenarios {
  with_tool(() => {
    help = run_command("--help").stdout
    expect help.lines()
      .any(line => line.starts_with("  --marks ") and line.contains("numbered or not"))
  })
}

// A machinist who counts one way for --marks and another at the lathe closes on the wrong line.
test "the help, the chart and the plan by itself all count every line on the dial" with scenarios {
  (arguments, start, end) = each(
    ("--help", "\n  --marks ", "\n  -"),
    ("{inch_lathe} 13tpi", "\nMARK NUMBERS: ", "\n\n"),
    ("{inch_lathe} --plan-only 13tpi@1in", "\nMARK NUMBERS: ", "\n\n"),
  )
  with_tool(() => {
    text = run_command(arguments).stdout
    (_, some(rest)) = text.cut_text(start) else panic("each says how to count the marks")
    (how, _) = rest.cut_text(end)
    expect how.contains("count every line") and how.contains("numbered or not")
  })
}

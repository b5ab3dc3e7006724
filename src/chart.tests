// The full chart, from the command line to the page.
import server/scenarios { run_command }
import ./main { inch_lathe, printed, with_tool }

test "a whole chart for an inch lathe" with scenarios {
  with_tool(() => {
    expect run_command("{inch_lathe} --gear 40 12tpi 13tpi 11.5tpi 1mm 1.5mm")
      == printed("chart_of_inch_and_metric_threads")
  })
}

test "a whole chart of threads with several starts" with scenarios {
  with_tool(() => {
    expect run_command("--drive 6mm --gear 14 --gear 20 --marks 4 1.75mm 2mm:4 3mm:4 13tpi:2")
      == printed("chart_of_every_method")
  })
}

test "five starts and eight get their lead and a row for every groove" with scenarios {
  with_tool(() => {
    expect run_command("--drive 6mm --gear 20 --marks 4 2mm:5") == printed("chart_of_five_starts")
    expect run_command("--drive 4tpi --gear 16 --marks 8 16tpi:8")
      == printed("chart_of_eight_starts")
  })
}

test "a pitch that's close to another has a distance of its own" with scenarios {
  with_tool(() => {
    expect run_command("{inch_lathe} 1.5mm 111/1880in")
      == printed("chart_of_a_nominal_and_a_true_pitch")
  })
}

test "many marks and long distances take several lines" with scenarios {
  with_tool(() => {
    expect run_command("--drive 6tpi --gear 24 --marks 24 12tpi 9tpi 6tpi:2")
      == printed("chart_with_cells_of_several_lines")
  })
}

test "a chart that numbers the marks says how to count them, even if none works" with scenarios {
  with_tool(() => {
    expect run_command("{inch_lathe} 10tpi:2") == printed("chart_says_how_to_count")
    expect run_command("--drive 8tpi --gear 32 --marks 2 1.5mm")
      == printed("chart_says_how_to_count_with_no_safe_mark")
  })
}

test "named marks and a dial's only mark need no counting" with scenarios {
  with_tool(() => {
    expect run_command("{inch_lathe} --names 1,1.5,2,2.5,3,3.5,4,4.5 10tpi:2")
      == printed("chart_with_engraved_names")
    expect run_command("--drive 6mm --gear 14 --marks 2 --names 1,2 4mm")
      == printed("chart_with_names_that_match_the_count")
    expect run_command("--drive 6mm --gear 14 --marks 1 1.75mm")
      == printed("chart_names_an_only_mark")
  })
}

test "the chart calls marks by their names" with scenarios {
  with_tool(() => {
    text = run_command("--drive 8tpi --gear 16 --marks 4 --names イ,1½,ロ,2½ 13tpi 10tpi:2").stdout
    expect text.contains("Dial         4 marks, evenly spaced: イ, 1½, ロ, 2½\n")
    expect text.contains("13 tpi            16    イ, ロ      25.4 mm = 1 in\n")
    expect text.contains("take the first pass on mark イ.")
    expect text.contains("                2       1½, 2½                  0 mm\n")
  })
}

test "an accent still tells two names apart" with scenarios {
  with_tool(() => {
    expect run_command("--drive 6mm --gear 14 --marks 4 --names A,A´,カ,ガ 2mm")
      == printed("chart_with_accented_names")
  })
}

// The long vowel mark looks like a dash, but it's a letter.
test "a name that only resembles the chart's own words is accepted" with scenarios {
  with_tool(() => {
    expect run_command("--drive 6mm --gear 14 --marks 2 --names anyーmark,B 4mm")
      == printed("chart_with_a_lookalike_name")
  })
}

test "a gear that's given twice is charted once" with scenarios {
  with_tool(() => {
    expect run_command("{inch_lathe} --gear 32 13tpi") == run_command("{inch_lathe} 13tpi")
    expect run_command("{inch_lathe} --gear 16 --gear 32 10tpi:2 13tpi@1in")
      == printed("chart_has_a_repeated_gear_once")
  })
}

// A repeat picks one of the gears that come before it.
type GearPick = Int where 0 <= it < 32
type Repeats = List<GearPick> where it.size <= 3

test "giving a gear again never changes what's printed" (repeats: [Repeats; 3]) with scenarios {
  gears = [20, 14, 16]
  var once = "", repeated = ""
  for at, teeth in gears {
    once.add(" --gear {teeth}")
    repeated.add(" --gear {teeth}")
    for pick in repeats[at] { repeated.add(" --gear {gears[pick % (at + 1)]}") }
  }

  arguments = "--drive 6mm --marks 2 {each("", "--plan-only")} 1mm@9mm 2mm:2@9mm 1.25mm@9mm"
  with_tool(() => {
    expected = run_command(arguments + once)
    expect expected.exit_code == 0 and run_command(arguments + repeated) == expected
  })
}

test "a move beyond the travel is too far, and one that equals it fits" with scenarios {
  with_tool(() => {
    expect run_command("{inch_lathe} --travel 7.5in 1.5mm 1.5mm:3")
      == printed("chart_with_moves_at_and_beyond_the_travel")
    expect run_command("{inch_lathe} --travel 190.4999999999999999999999mm 1.5mm").stdout
      .contains("190.5 mm = 7.5 in\n{" ".repeat(38)}TOO FAR\n")
  })
}

test "the return can be too far though every groove's own distance fits" with scenarios {
  with_tool(() => {
    expect run_command("--drive 6mm --gear 20 --marks 4 --travel 20mm 2mm:4")
      == printed("chart_with_only_the_return_too_far")
  })
}

test "a top slide setting, a pitch and a lead are never too far" with scenarios {
  with_tool(() => {
    text = run_command("--drive 6mm --gear 14 --marks 2 --travel 1mm 2mm:3").stdout
    (_, some(grooves)) = text.cut_text("GROOVES OF") else panic("it has three starts")
    expect grooves.contains(" 4 mm\n") and not grooves.contains("TOO FAR")
  })
}

test "a mark may be named TOO FAR" with scenarios {
  with_tool(() => {
    text = run_command("--drive 6mm --gear 14 --marks 1 --names 'TOO FAR' --travel 1in 2mm").stdout
    expect text.contains("2 mm    14    TOO FAR     6 mm\n")
  })
}

// The plan by itself, as --plan-only prints it.
import server/scenarios { run_command }
import ./main { inch_lathe, printed, with_tool }

test "the plan is printed by itself only when that's asked for" with scenarios {
  lathe = "--drive 6mm --gear 14 --marks 2 --names A,B"
  with_tool(() => {
    expect run_command("{lathe} --plan-only 1.75mm@25mm") == printed("sheet_has_only_the_plan")
    expect run_command("{lathe} 1.75mm@25mm") == printed("plan_follows_its_chart")
  })
}

test "a plan by itself has the travel's warnings and the waits in seconds" with scenarios {
  metric = "--drive 6mm --gear 14 --gear 15 --gear 20 --marks 4 --names A,B,C,D"
  steps = "1.25mm@30mm 1.75mm@25mm 2mm@60mm 13tpi@1in"
  inch = "{inch_lathe} --names 1,1.5,2,2.5,3,3.5,4,4.5"
  with_tool(() => {
    expect run_command("--plan-only {metric} --rpm 120 --travel 300mm {steps}")
      == printed("sheet_with_seconds_and_too_far")
    expect run_command("{inch} --travel 2in 13tpi@1.5in 11.5tpi@3/4in --plan-only")
      == printed("sheet_with_an_inch_travel")
    expect run_command("--drive 4mm --gear 15 --marks 1 --rpm 70 --plan-only 1.5mm@20mm")
      == printed("sheet_with_seconds_for_an_only_mark")
  })
}

test "a plan by itself still says how to count the marks, and gives each lead" with scenarios {
  with_tool(() => {
    text = run_command("{inch_lathe} --plan-only 10tpi:2@1in 13tpi@1in 16tpi:8@1in").stdout
    expect text.cut_text("JOB PLAN: 3 steps").0 == """
      CATCH THE SAME THREAD AGAIN

      Drive screw  8 tpi
      Dial         8 marks, evenly spaced
      Dial gears   32 teeth

      MARK NUMBERS: Pick one line on the dial as mark 1, and count every line as it
        comes up, numbered or not, to mark 8. The engraved numbers may differ.

      LEAD OF 10 tpi, 2 starts: 5.08 mm = 0.2 in
      LEAD OF 16 tpi, 8 starts: 12.7 mm = 0.5 in

      TOP SLIDE: Set it parallel to the bed, and zero it on groove 1. Advance it
        the way that the carriage goes when moving it brings up the marks in order.


      """
  })
}

test "two steps of the same thread each get their lead" with scenarios {
  lathe = "--drive 6mm --gear 18 --gear 14 --marks 2 --rpm 90"
  with_tool(() => {
    expect run_command("{lathe} --plan-only 2mm:2@40mm 1.5mm@20mm 4mm:3@25mm 2mm:2@12mm")
      == printed("sheet_has_a_lead_for_each_step")
  })
}

test "a plan by itself explains its top slide settings and TOO FAR" with scenarios {
  metric = "--drive 6mm --gear 14 --marks 2 --travel 300mm"
  inch = "--drive 8tpi --gear 32 --marks 1 --travel 30in"
  with_tool(() => {
    expect run_command("{metric} --plan-only 1mm:2@20mm 13tpi@20mm")
      == printed("sheet_explains_too_far_and_top_slide")
    expect run_command("{inch} --plan-only 13tpi@1in 1.5mm:2@20mm")
      == printed("sheet_explains_top_slide_with_no_safe_mark")
  })
}

test "neither a mark named TOO FAR nor a move that just fits needs directions" with scenarios {
  lathe = "--drive 6mm --gear 14 --marks 2 --names 'TOO FAR,B' --travel 48mm"
  with_tool(() => {
    expect run_command("{lathe} --plan-only 4mm@40mm") == printed("sheet_needs_no_directions")
  })
}

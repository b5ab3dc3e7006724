// The plan that follows the chart.
import server/scenarios { run_command }
import ./main { inch_lathe, printed, with_tool }

test "the threads that have a pass length are the job's steps" with scenarios {
  lathe = "{inch_lathe} --gear 16 --names 1,1.5,2,2.5,3,3.5,4,4.5 --travel 50.8mm"
  with_tool(() => {
    expect run_command("{lathe} 13tpi@1.5in 12tpi 11tpi@2in")
      == printed("plan_skips_a_thread_with_no_pass")
  })
}

test "a step has a row for every groove, even if no mark works" with scenarios {
  lathe = "--drive 6mm --gear 12 --marks 12 --travel 100mm"
  with_tool(() => {
    expect run_command("{lathe} 1.75mm:2@90mm 6mm@1/2in 3mm:4@96mm")
      == printed("plan_has_a_row_for_every_groove")
  })
}

test "wide names line up in every table" with scenarios {
  with_tool(() => {
    expect run_command("--drive 6mm --gear 20 --marks 4 --names イ,ロ,ハ,ニ 1.25mm 2mm:4@30mm")
      == printed("plan_with_wide_names")
  })
}

test "a gear that needs no top slide wins, and its wait is rounded up" with scenarios {
  with_tool(() => {
    expect run_command("--drive 6mm --gear 16 --gear 14 --marks 2 --rpm 120 2mm:2@40mm")
      == printed("plan_avoids_the_top_slide")
  })
}

test "a gear is chosen for later steps too, and stays on where no mark works" with scenarios {
  lathe = "--drive 6mm --gear 14 --gear 16 --gear 20 --marks 2 --travel 300mm --rpm 100"
  steps = "1.5mm@30mm 1.25mm@31mm 19tpi@15mm 0.8mm@12mm 1mm@10mm 1.75mm@42mm"
  with_tool(() => {
    expect run_command("{lathe} {steps}") == printed("plan_chooses_for_later_steps")
  })
}

test "a step with several starts warns that its move back keeps to one groove" with scenarios {
  lathe = "--drive 6mm --gear 14 --marks 2 --names A,B"
  with_tool(() => {
    expect run_command("{lathe} --plan-only 2mm:2@40mm") == printed("sheet_warns_of_one_groove")

    // A thread that's only charted has no move back.
    expect run_command("{lathe} 2mm:2 2mm@40mm").stdout
      .ends_with("\n\nMOVE BACK: In place of the marks, and only with the spindle stopped.\n")
  })
}

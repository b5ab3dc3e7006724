part of dial

// A mark works on every turn just when it works on one, and a whole turn keeps the groove.
proof fn two_turns_decide(dial: Dial, job: Cut, mark: Int, groove: Int) {
  claim dial.is_safe(job, mark, groove)
    == (dial.catches(job, mark, 0, groove) and job.lands_in(dial.teeth, 0))

  if dial.is_safe(job, mark, groove) {
    prove dial.catches(job, mark, Turns { count: 0 }.count, groove)
    turns_add_teeth(dial, job, mark, 1, groove)
  }

  if dial.catches(job, mark, 0, groove) and job.lands_in(dial.teeth, 0) {
    prove every turns: Turns { dial.catches(job, mark, turns.count, groove) } by {
      turns_add_teeth(dial, job, mark, turns.count, groove)
    }
  }
}

proof fn turns_add_teeth(dial: Dial, job: Cut, mark: Int, turns: Int, groove: Int) {
  require mark * dial.teeth % dial.marks == 0
  claim dial.catches(job, mark, turns, groove)
    == job.lands_in(mark * dial.teeth / dial.marks + turns * dial.teeth, groove)
}

proof fn safe_marks_are_leads_apart(
  dial: Dial,
  job: Cut,
  groove: Int,
  first: Int,
  second: Int,
  turns: Int,
) {
  require dial.is_safe(job, first, groove), dial.is_safe(job, second, groove)
  claim are_leads_apart(dial, job, turns * dial.marks + second - first)

  prove dial.catches(job, first, Turns { count: 0 }.count, groove)
  prove dial.catches(job, second, Turns { count: turns }.count, groove)
}

pub proof fn all_are_listed(dial: Dial, job: Cut, groove: Int) {
  claim (dial.safe_list(job, groove).size == dial.marks)
    == every mark in 0..dial.marks { dial.is_safe(job, mark, groove) }
}

proof fn gap_is_whole_turns(dial: Dial, job: Cut, safe: [Int], gap: Int) {
  require dial.are_the_safe_marks(job, 0, safe), dial.is_widest_gap(safe, gap)
  claim are_leads_apart(dial, job, gap)

  prove every at in 0..safe.size { are_leads_apart(dial, job, dial.gap_before(safe, at)) } by {
    if at == 0 {
      safe_marks_are_leads_apart(dial, job, 0, safe[safe.size - 1], safe[0], 1)
    } else {
      safe_marks_are_leads_apart(dial, job, 0, safe[at - 1], safe[at], 0)
    }
  }
}

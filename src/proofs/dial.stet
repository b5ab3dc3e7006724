part of dial

// A mark works on every turn just when it works on one, and a whole turn keeps the groove.
proof fn two_turns_decide(dial: Dial, cut: Cut, mark: Int, groove: Int) {
  claim dial.is_safe(cut, mark, groove)
    == (dial.catches(cut, mark, 0, groove) and cut.lands_in(dial.teeth, 0))

  if dial.is_safe(cut, mark, groove) {
    prove dial.catches(cut, mark, Turns { count: 0 }.count, groove)
    turns_add_teeth(dial, cut, mark, 1, groove)
  }

  if dial.catches(cut, mark, 0, groove) and cut.lands_in(dial.teeth, 0) {
    prove every turns: Turns { dial.catches(cut, mark, turns.count, groove) } by {
      turns_add_teeth(dial, cut, mark, turns.count, groove)
    }
  }
}

proof fn turns_add_teeth(dial: Dial, cut: Cut, mark: Int, turns: Int, groove: Int) {
  require mark * dial.teeth % dial.marks == 0
  claim dial.catches(cut, mark, turns, groove)
    == cut.lands_in(mark * dial.teeth / dial.marks + turns * dial.teeth, groove)
}

proof fn safe_marks_are_leads_apart(
  dial: Dial,
  cut: Cut,
  groove: Int,
  first: Int,
  second: Int,
  turns: Int,
) {
  require dial.is_safe(cut, first, groove), dial.is_safe(cut, second, groove)
  claim are_leads_apart(dial, cut, turns * dial.marks + second - first)

  prove dial.catches(cut, first, Turns { count: 0 }.count, groove)
  prove dial.catches(cut, second, Turns { count: turns }.count, groove)
}

pub proof fn all_are_listed(dial: Dial, cut: Cut, groove: Int) {
  claim (dial.safe_list(cut, groove).size == dial.marks)
    == every mark in 0..dial.marks { dial.is_safe(cut, mark, groove) }
}

proof fn gap_is_whole_turns(dial: Dial, cut: Cut, safe: [Int], gap: Int) {
  require dial.are_the_safe_marks(cut, 0, safe), dial.is_widest_gap(safe, gap)
  claim are_leads_apart(dial, cut, gap)

  prove every at in 0..safe.size { are_leads_apart(dial, cut, dial.gap_before(safe, at)) } by {
    if at == 0 {
      safe_marks_are_leads_apart(dial, cut, 0, safe[safe.size - 1], safe[0], 1)
    } else {
      safe_marks_are_leads_apart(dial, cut, 0, safe[at - 1], safe[at], 0)
    }
  }
}

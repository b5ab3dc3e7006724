// The indicator dial. Its gear meshes with the drive screw, so it moves by a tooth for each drive
// pitch between where the half nuts would close now and where they closed on the first pass.
import big { Nat }
import ./cut { Cut }
import ./fraction { divide, natural }
import ./pitch { Count }
import ./route { Route }

part proofs/dial

// The dial with one gear fitted. Its marks are evenly spaced, and the first pass starts on mark 0.
pub data Dial { teeth: Count, marks: Count }

// Any number of whole turns of the dial, forward or back.
pub spec data Turns { count: Int }

// Says that when the mark comes up on this turn, the half nuts close and the tool is in the groove.
pub spec fn Dial.catches(self, cut: Cut, mark: Int, turns: Int, groove: Int) -> Bool {
  marks_passed = turns * @marks + mark
  marks_passed * @teeth % @marks == 0 and cut.lands_in(marks_passed * @teeth / @marks, groove)
}

// Nobody counts the dial's turns, so a mark is only safe if it works on every one of them.
pub spec fn Dial.is_safe(self, cut: Cut, mark: Int, groove: Int) -> Bool {
  every turns: Turns { @catches(cut, mark, turns.count, groove) }
}

// Returns the groove that the mark is safe for, if there is one.
pub fn Dial.groove_at(self, cut: Cut, mark: Int) -> Int? {
  require 0 <= mark < @marks
  claim if result is some(groove) { 0 <= groove < cut.starts }
  claim every groove in 0..cut.starts {
    (result == some(groove)) == @is_safe(cut, mark, groove)
  } by {
    two_turns_decide(self, cut, mark, groove)
  }

  // If a whole turn leaves the groove, even the first mark means another place each time round.
  if cut.groove_after(natural(@teeth)) != 0 { return none }

  drive_pitches = divide(natural(mark).mul(natural(@teeth)), natural(@marks))
  if not drive_pitches.remainder.is_zero() { return none }  // The half nuts can't close here.

  cut.groove_after(drive_pitches.quotient)
}

pub fn Dial.safe_marks(self, cut: Cut, groove: Int) -> List<Int> {
  require 0 <= groove < cut.starts
  claim @are_the_safe_marks(cut, groove, result)

  var safe = List<Int>()
  for mark in 0..@marks {
    if @groove_at(cut, mark) == groove { safe.push(mark) }
  }

  safe
}

// Returns the most turns of the spindle from one of groove 0's safe marks to the next, with the
// carriage standing. The drive screw's thread then passes the dial by a lead for each turn.
pub fn Dial.longest_wait(self, cut: Cut, safe: [Int]) -> Nat {
  proved require safe.size > 0, @are_the_safe_marks(cut, 0, safe)
  claim @is_longest_wait(cut, result.value())

  gap = @widest_gap(safe)
  proof gap_is_whole_turns(self, cut, safe, gap)
  ticks = natural(gap).mul(natural(@teeth)).mul(cut.drive_ticks())
  divide(ticks, natural(@marks).mul(natural(cut.starts)).mul(cut.pitch_ticks())).quotient
}

fn Dial.widest_gap(self, listed: [Int]) -> Int {
  require listed.size > 0
  claim @is_widest_gap(listed, result)

  var widest = @marks - listed[listed.size - 1] + listed[0]
  for at in 1..listed.size { widest = max(widest, listed[at] - listed[at - 1]) }

  widest
}

// In this many turns, exactly the widest gap between groove 0's safe marks goes by.
pub spec fn Dial.is_longest_wait(self, cut: Cut, turns: Int) -> Bool {
  opaque

  drive = cut.drive.numerator.value() * cut.pitch.denominator.value()
  lead = cut.starts * cut.pitch.numerator.value() * cut.drive.denominator.value()
  any gap: Int {
    @is_widest_gap(@safe_list(cut, 0), gap) and turns * lead * @marks == gap * @teeth * drive
  }
}

spec fn Dial.is_widest_gap(self, listed: [Int], gap: Int) -> Bool {
  (every at in 0..listed.size { @gap_before(listed, at) <= gap })
    and any at in 0..listed.size { @gap_before(listed, at) == gap }
}

// Before the first of the listed marks comes the last, on the dial's previous turn.
spec fn Dial.gap_before(self, listed: [Int], at: Int) -> Int {
  listed[at] - if at == 0 { listed[listed.size - 1] - @marks } else { listed[at - 1] }
}

// How many grooves no mark is safe for, without the top slide.
pub spec fn Dial.grooves_missed(self, cut: Cut) -> Int {
  opaque

  range_list(0, cut.starts).count(groove => not @reaches(cut, groove))
}

// Returns the marks for each groove, or none if no mark works and the drive has to stay engaged.
pub fn Dial.routes(self, cut: Cut) -> List<Route<List<Int>>>? {
  claim (result is none) == not @reaches(cut, 0)
  claim if result is some(routes) {
    routes.size == cut.starts and every groove, each in routes { @is_exact(cut, groove, each) }
  }

  var direct = List<List<Int>?>()
  for groove in 0..cut.starts {
    invariant direct.size == groove
    invariant every done, way in direct { @lists(cut, done, way) }

    marks = @safe_marks(cut, groove)
    direct.push(if marks.is_empty() { none } else { marks })
  }

  if direct[0] is none { return none }

  route.to_every_groove(direct)
}

spec fn Dial.lists(self, cut: Cut, groove: Int, way: List<Int>?) -> Bool {
  if way is some(marks) {
    marks.size > 0 and @are_the_safe_marks(cut, groove, marks)
  } else {
    not @reaches(cut, groove)
  }
}

// The route has a mark, and its marks are just those that reach the groove once the top slide is
// advanced. No mark works with less of the top slide.
pub spec fn Dial.is_exact(self, cut: Cut, groove: Int, chosen: Route<List<Int>>) -> Bool {
  0 <= chosen.slide <= groove
    and chosen.way.size > 0
    and @are_the_safe_marks(cut, groove - chosen.slide, chosen.way)
    and every nearer in groove - chosen.slide + 1..=groove { not @reaches(cut, nearer) }
}

pub spec fn Dial.reaches(self, cut: Cut, groove: Int) -> Bool {
  any mark in 0..@marks { @is_safe(cut, mark, groove) }
}

// Each is listed once, in the order that they come up.
pub spec fn Dial.are_the_safe_marks(self, cut: Cut, groove: Int, listed: [Int]) -> Bool {
  listed == @safe_list(cut, groove)
    and (every mark in listed { 0 <= mark < @marks and @is_safe(cut, mark, groove) })
    and every mark in 0..@marks {
      if @is_safe(cut, mark, groove) { listed.has(mark) }
    }
}

pub spec fn Dial.safe_list(self, cut: Cut, groove: Int) -> [Int] {
  range_list(0, @marks).filter(mark => @is_safe(cut, mark, groove))
}

// The chart only asks whether a gear has a safe mark for groove 0. So it has to be true that a gear
// without one has none for any groove, and that a gear with one can start on the first mark.
pub proof fn first_mark_works_if_any_does(dial: Dial, cut: Cut, mark: Int, groove: Int) {
  require 0 <= mark < dial.marks
  claim if dial.is_safe(cut, mark, groove) { dial.is_safe(cut, 0, 0) }

  two_turns_decide(dial, cut, mark, groove)
}

// The harm, in lengths alone: two passes on marks that are listed for one groove are never anything
// but whole leads apart, however far the dial turned between them.
pub proof fn passes_never_split_a_groove(
  dial: Dial,
  cut: Cut,
  groove: Int,
  first: Int,
  second: Int,
  turns: Int,
) {
  require 0 <= groove < cut.starts
  claim if dial.safe_marks(cut, groove).has(first) and dial.safe_marks(cut, groove).has(second) {
    are_leads_apart(dial, cut, turns * dial.marks + second - first)
  }

  if dial.is_safe(cut, first, groove) and dial.is_safe(cut, second, groove) {
    safe_marks_are_leads_apart(dial, cut, groove, first, second, turns)
  }
}

// The distance is marks_between / marks * teeth * drive, and the lead is starts * pitch.
pub spec fn are_leads_apart(dial: Dial, cut: Cut, marks_between: Int) -> Bool {
  distance =
    marks_between * dial.teeth * cut.drive.numerator.value() * cut.pitch.denominator.value()
  lead = dial.marks * cut.starts * cut.pitch.numerator.value() * cut.drive.denominator.value()
  distance % lead == 0
}

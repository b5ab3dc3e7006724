import ./fraction { natural }
import ./helpers { cut_of }

fn candidate_teeth(gears: [Count], thread: Str) -> List<Count> {
  candidates_for(gears, 2, cut_of("6mm", thread)).map(gear => gear.teeth)
}

expect candidate_teeth([20, 14, 16], "1mm") == [20, 14, 16]
expect candidate_teeth([20, 14, 16], "1.25mm") == [20]
expect candidate_teeth([20, 14, 16], "19tpi") == []
expect candidate_teeth([16, 18, 15, 14], "2mm:2") == [18, 14]
expect candidate_teeth([16, 15, 20], "2mm:2") == [16, 20]  // Each leaves a groove to the top slide.

fn gear_of(teeth: Count, wait: Int) -> Gear { Gear { teeth, slid_grooves: 0, wait: natural(wait) } }

test "no wait is worth a change, even across a step where no mark works" {
  first: List<Gear> = [gear_of(14, 1), gear_of(20, Int.max_value())]
  last: List<Gear> = [gear_of(20, Int.max_value()), gear_of(16, 1)]
  expect choose([first, [], last]) == [first[1], none, last[0]]
}

// Lists every combination, with the earlier gears first, and takes the first of the cheapest.
// This model and cost_of share no code with `choose`, or a slip there would change them too.
fn best_of_all_choices(candidates: [List<Gear>]) -> List<Gear?> {
  var combinations: List<List<Gear?>> = [[]]
  for gears in candidates {
    var longer = List<List<Gear?>>()
    for choices in combinations {
      if gears.is_empty() { longer.push(choices + [none]) }
      for gear in gears { longer.push(choices + [some(gear)]) }
    }

    combinations = longer
  }

  combinations.min_by(choices => cost_of(choices)) else panic("there's always a combination")
}

fn cost_of(choices: [Gear?]) -> (Int, u64) {
  used = choices.filter_map(choice => choice)
  waits = used.sum(gear => gear.wait.to_u64() else panic("a test's wait is short"))
  (used.chunks_by(gear => gear.teeth).size, waits)
}

// With so few gears and waits, there are many ties and repeated gears.
type Few = Int where 1 <= it <= 3
type DrawnStep = List<(Few, Few)> where it.size <= 3
type DrawnJob = List<DrawnStep> where it.size <= 7

test "it agrees with trying every combination" (drawn: DrawnJob) {
  candidates = drawn.map(gears => gears.map(((teeth, wait)) => gear_of(teeth, wait)))
  expect choose(candidates) == best_of_all_choices(candidates)
}

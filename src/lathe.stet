// The lathe that a chart is for, as its owner described it.
import ./mark_names { MarkName }
import ./pitch { Count, Length, Pitch }

// Gears with the same teeth are one gear.
pub type DistinctGears = List<Count> where Set.of(it).size == it.size

pub data Lathe {
  drive: Pitch,
  gears: DistinctGears,
  marks: Count,
  names: List<MarkName>?,  // Without names, the marks are numbered from 1.
  travel: Length?,         // Without it, no move is too far.
  rpm: Count?,             // Without it, a wait is only given in turns.
} where if names is some(listed) { listed.size == marks } else { true }

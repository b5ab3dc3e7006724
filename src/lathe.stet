// The lathe that a chart is for, as its owner described it.
import ./cut { Cut }
import ./mark_names { MarkName }
import ./pitch { Count, Length, Pitch, Thread }

// Gears with the same teeth are one gear.
pub type DistinctGears = List<Count> where Set.of(it).size == it.size

pub data Lathe {
  drive: Pitch,
  gears: DistinctGears,
  marks: Count,
  names: List<MarkName>?,  // Without names, the marks are numbered from 1.
  travel: Length?,         // Without it, no move is too far.
  rpm: Count?,             // Without it, a wait is only given in turns.
} where if names is some(listed) { listed.size == marks } else { true }

pub fn Lathe.cut(self, thread: Thread) -> Cut {
  // The chart's claims call this too, so only these would notice a slip in it.
  claim result.drive == @drive.millimeters() and result.pitch == thread.pitch.millimeters()
  claim result.starts == thread.starts

  Cut.new(@drive, thread)
}

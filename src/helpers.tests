import ./cut { Cut }
import ./pitch

pub fn cut_of(drive: Str, thread: Str) -> Cut {
  Cut.new(
    pitch.parse_pitch(drive) else panic("a test's drive is valid"),
    pitch.parse_thread(thread) else panic("a test's thread is valid"),
  )
}

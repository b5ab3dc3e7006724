part of cut

// Dividing by the pitch and then by the starts finds the one groove that's whole leads away.
proof fn whole_leads(shift: Int, pitch: Int, starts: Int, groove: Int) {
  require shift >= 0, pitch > 0, 0 <= groove < starts
  claim ((shift - groove * pitch) % (starts * pitch) == 0)
    == (shift % pitch == 0 and shift / pitch % starts == groove)

  lead = starts * pitch
  if (shift - groove * pitch) % lead == 0 {
    leads = (shift - groove * pitch) / lead
    prove shift == (leads * starts + groove) * pitch
    division_is_unique(shift, pitch, leads * starts + groove, 0)
    division_is_unique(shift / pitch, starts, leads, groove)
  }

  if shift % pitch == 0 and shift / pitch % starts == groove {
    leads = shift / pitch / starts
    prove shift - groove * pitch == leads * lead
    multiple_divides(leads, lead)
  }
}

pub proof fn multiple_divides(factor: Int, divisor: Int) {
  require divisor > 0
  claim (factor * divisor) % divisor == 0 and (factor * divisor) / divisor == factor
}

// Two passes in one groove are a whole number of leads apart.
pub proof fn same_groove_apart(job: Cut, first: Int, second: Int, groove: Int) {
  require job.lands_in(first, groove), job.lands_in(second, groove)
  claim job.lands_in(second - first, 0)

  drive = job.drive.numerator.value() * job.pitch.denominator.value()
  pitch = job.pitch.numerator.value() * job.drive.denominator.value()
  multiples_combine(
    second * drive - groove * pitch,
    first * drive - groove * pitch,
    -1,
    job.starts * pitch,
  )
}

// A shift that keeps the groove can be added any number of times, forward or back.
pub proof fn repeats_keep_groove(job: Cut, first: Int, repeat: Int, times: Int, groove: Int) {
  require job.lands_in(first, groove), job.lands_in(repeat, 0)
  claim job.lands_in(first + times * repeat, groove)

  drive = job.drive.numerator.value() * job.pitch.denominator.value()
  pitch = job.pitch.numerator.value() * job.drive.denominator.value()
  multiples_combine(first * drive - groove * pitch, repeat * drive, times, job.starts * pitch)
}

proof fn multiples_combine(a: Int, b: Int, times: Int, divisor: Int) {
  require divisor > 0, a % divisor == 0, b % divisor == 0
  claim (a + times * b) % divisor == 0

  prove a + times * b == (a / divisor + times * (b / divisor)) * divisor

  multiple_divides(a / divisor + times * (b / divisor), divisor)
}

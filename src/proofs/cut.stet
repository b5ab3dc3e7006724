part of cut

// Dividing by the pitch and then by the starts finds the one groove that's whole leads away.
proof fn whole_leads(shift: Int, pitch: Int, starts: Int, groove: Int) {
  require shift >= 0, pitch > 0, 0 <= groove < starts
  claim ((shift - groove * pitch) % (starts * pitch) == 0)
    == (shift % pitch == 0 and shift / pitch % starts == groove)

  lead = starts * pitch
  if (shift - groove * pitch) % lead == 0 {
    leads = (shift - groove * pitch) / lead
    prove shift == (leads * starts + groove) * pitch
    division_is_unique(shift, pitch, leads * starts + groove, 0)
    division_is_unique(shift / pitch, starts, leads, groove)
  }

  if shift % pitch == 0 and shift / pitch % starts == groove {
    leads = shift / pitch / starts
    prove shift - groove * pitch == leads * lead
    multiple_divides(leads, lead)
  }
}

pub proof fn multiple_divides(factor: Int, divisor: Int) {
  require divisor > 0
  claim (factor * divisor) % divisor == 0 and (factor * divisor) / divisor == factor
}

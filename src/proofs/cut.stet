part of cut

// Dividing by the pitch and then by the starts finds the one groove that's whole leads away.
proof fn whole_leads(shift: Int, pitch: Int, starts: Int, groove: Int) {
  require shift >= 0, pitch > 0, 0 <= groove < starts
  claim ((shift - groove * pitch) % (starts * pitch) == 0)
    == (shift % pitch == 0 and shift / pitch % starts == groove)
}

// A shift that keeps the groove can be added any number of times, forward or back.
pub proof fn repeats_keep_groove(cut: Cut, first: Int, repeat: Int, times: Int, groove: Int) {
  require cut.lands_in(first, groove), cut.lands_in(repeat, 0)
  claim cut.lands_in(first + times * repeat, groove)
}

import system { FakeLog, FakeStdout }

test "the demo moves what's behind the framing, and leaves the plumbing" {
  var stdout = FakeStdout.new()
  code = with Console = edit stdout, Log = FakeLog.new() { main() }
  expect code == 0
  expect stdout.out.utf8_lossy() == """
    The first plan
      book   2027-03-01 09:00:00 foundation, with Okafor
      book   2027-03-08 09:00:00 framing, with Okafor
      book   2027-03-09 08:00:00 plumbing, with Lindqvist
      book   2027-03-10 09:00:00 insulation, with Okafor
      book   2027-03-15 09:00:00 drywall, with Okafor
      book   2027-03-17 09:00:00 final, with Okafor
    Framing fails
      cancel 2027-03-10 09:00:00 insulation, with Okafor
      cancel 2027-03-15 09:00:00 drywall, with Okafor
      cancel 2027-03-17 09:00:00 final, with Okafor
      book   2027-03-17 09:00:00 framing (reinspection), with Okafor
      book   2027-03-18 08:00:00 insulation, with Lindqvist
      can't book drywall: no inspector is free in time
      can't book final: it depends on drywall, which has no booking
    Looking further ahead
      book   2027-03-22 09:00:00 drywall, with Okafor
      book   2027-03-23 08:00:00 final, with Lindqvist

    """
}

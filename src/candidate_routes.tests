import server/scenarios
import ./scenes {
  astronomer, candidate_ids, column, decide, pulse_at, record, take_job, with_server,
}

with scenarios

test "candidates are listed by time in a recording, and strongest first by status" {
  with_server(() => {
    for name in ["a", "ab"] { record(name) }
    take_job().finish([pulse_at(900, snr: 8.25), pulse_at(20, snr: 100.5)])
    take_job().finish([pulse_at(20, snr: 12.0)])
    expect column("/recordings/a/candidates", "pulse.time_ms") == ["20", "900"]
    expect column("/candidates", "pulse.snr") == ["100.5", "12", "8.25"]

    decide(candidate_ids("ab")[0], "follow_up")
    expect column("/candidates", "recording") == ["a", "a"]
    expect column("/candidates?status=follow_up", "judged_by") == ["astronomer:ann"]
    expect astronomer().get("/recordings/b/candidates").status() == 404
  })
}

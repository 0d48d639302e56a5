import server/scenarios { kill, start }
import ./candidate { Pulse }
import ./scenes {
  astronomer, candidate_ids, claim_all, column, decide, interference_at, machine, pulse_at,
  pulses_at, record, refusal, take_job, to_erase, try_erased, whole_column, with_server,
}

with scenarios

fn shown(field: Str) -> List<Text> { column("/recordings/a/events", field) }

test "an event shows its extent, its peak and its candidates" {
  with_server(() => {
    claim_all().finish([
      pulse_at(1000, 17, 400, 40.0),
      pulse_at(1050, 18, 450, 12.0),
      pulse_at(1100, 17, 500, 9.0),
      pulse_at(1151, 17, 500, 8.0),
      pulse_at(1000, 17, 349, 20.0),
    ])

    expect shown("peak.pulse.snr") == ["20", "40", "8"]
    expect column("/events", "peak.pulse.snr") == ["40", "20", "8"]
    page = machine().get("/recordings/a/events")
    expect page.text_at("items.1.recording") == "a"
      and page.text_at("items.1.status") == "unresolved"
    expect page.json_at("items.1") == machine().get("/events").json_at("items.0")
    expect page.int_at("items.1.pulses") == 3 and page.json_at("items.1.beams") == "[17,18]"
    expect page.int_at("items.1.first_ms") == 1000 and page.int_at("items.1.last_ms") == 1100
    expect scenes.range_at(page, "items.1.trials") == "400-501"
    expect page.json_at("items.1.peak")
      == machine().get("/recordings/a/candidates").json_at("items.1")
    expect whole_column("/events/{shown("id")[1]}/candidates?limit={each(1, 50)}", "pulse.snr")
      == ["40", "12", "9"]
    expect astronomer().get("/recordings/b/events").status() == 404
  })
}

test "a tie for the peak goes to the earliest time, then the lowest beam, then the lowest trial" {
  with_server(() => {
    claim_all().finish([
      pulse_at(1001, 0, 0),
      pulse_at(1000, 3, 1),
      pulse_at(1000, 2, 9),
      pulse_at(1000, 2, 8),
      pulse_at(999, 1, 5, snr: 9.0),
    ])

    expect shown("peak.pulse.beam") == ["2"] and shown("peak.pulse.trial") == ["8"]
  })
}

test "events follow the current settings, and split when a candidate is judged" {
  with_server(() => {
    claim_all().finish([1000, 1050, 1100].map(time_ms => pulse_at(time_ms, 5, 400, 9.0)))
    expect shown("peak.pulse.time_ms") == ["1000"]
    ids = shown("id")

    kill()
    start(["INTERFERENCE_WINDOW_MS=49"])
    expect shown("pulses") == ["1", "1", "1"]
    kill()
    start(["INTERFERENCE_WINDOW_MS=50"])
    expect shown("id") == ids

    decide(candidate_ids("a")[1], "rejected")
    expect shown("status") == ["unresolved", "rejected", "unresolved"]
  })
}

test "a recording's events are paged, and leave out another recording's pulses" {
  with_server(() => {
    for name in ["a", "ab"] { record(name) }
    take_job().finish(interference_at(0) + pulses_at(1000, beams: 2) + pulses_at(2000, beams: 3))
    take_job().finish([pulse_at(1001)])
    expect whole_column("/recordings/a/events?limit={each(1, 2, 3)}", "pulses") == ["8", "2", "3"]
  })
}

test "an event's candidates leave out the others at the same times" {
  with_server(() => {
    chain = [pulse_at(1000, snr: 9.0), pulse_at(1050, snr: 30.0), pulse_at(1100, snr: 8.0)]
    claim_all().finish(chain + [pulse_at(1060, snr: 7.0), pulse_at(1050, trial: 51, snr: 6.0)])
    decide(candidate_ids("a")[3], "rejected")
    lists = shown("id").map(id => column("/events/{id}/candidates", "pulse.snr").join(" "))
    expect lists == ["9 30 8", "6", "7"]
  })
}

test "an id that's made up or out of date finds no candidates" {
  with_server(() => {
    job = claim_all()
    job.report([pulse_at(1000), pulse_at(5000)])
    (ids, peak) = (shown("id"), candidate_ids("a")[1])
    job.finish([pulse_at(950, snr: 6.0)])

    spliced = "{peak}-{ids[0].cut('-').1 else ""}"
    for id in [ids[0], spliced, peak, "{peak}-", "{ids[1]}0", "-", "unknown", "x".repeat(4000)] {
      expect refusal(astronomer().get("/events/{id}/candidates")) == "409 event_changed"
    }

    expect column("/events/{ids[1]}/candidates", "id") == [peak]
  })
}

test "a burst is told from the interference beside it, whichever is reported first" {
  (near_trials, is_swapped) = (each(50, 400), each(false, true))
  with_server(() => {
    kill()
    start(if near_trials == 50 { [] } else { ["NEAR_TRIALS=400"] })
    noise = List.filled_by(8, i => pulse_at(1030, 20 + i, 0, 8.0))
    sky: List<Pulse> = [
      pulse_at(1000, 19, 50, 30.0),
      pulse_at(1000, 18, 51, 25.0),
      pulse_at(1000, 17, 400, 40.0),
    ]
    job = claim_all()
    job.report(if is_swapped { sky } else { noise })
    job.finish(if is_swapped { noise } else { sky })

    dismissed = ["pulses", "peak.pulse.snr"].map(
      field => column("/events?status=interference", field).join(" ")
    )
    if near_trials == 50 {
      expect dismissed == ["9", "30"] and column("/events", "peak.pulse.snr") == ["40", "25"]
      expect to_erase(1000).is_empty()
    } else {
      expect dismissed == ["11", "40"] and column("/events", "id").is_empty()
      expect to_erase(1000) == ["a"]
    }
  })
}

test "the events of all recordings are paged together, and ties keep their order across a restart" {
  with_server(() => {
    for name in ["a", "b"] { record(name) }
    take_job()
      .finish([pulse_at(0, snr: 8.0), pulse_at(1, snr: 30.0), pulse_at(900), pulse_at(2000)])
    take_job().finish([pulse_at(0, snr: 20.0), pulse_at(900)])
    expect column("/events", "peak.pulse.snr") == ["30", "20", "9.5", "9.5", "9.5"]
    ids = column("/events", "id")
    kill()
    start([])
    expect whole_column("/events?limit={each(1, 2, 5)}", "id") == ids
    for query in ["limit=0", "limit=201", "status=lost"] {
      expect astronomer().get("/events?{query}").status() == 400
    }
  })
}

test "an event goes when its pulses are forgotten" {
  with_server(() => {
    claim_all().finish(interference_at(0))
    decide(candidate_ids("a")[0], "archived")
    ids = shown("id")
    expect to_erase(1000) == ["a"] and try_erased("a").status() == 204
    expect shown("id") == [ids[0]] and column("/events?status=interference", "id").is_empty()
    expect refusal(astronomer().get("/events/{ids[1]}/candidates")) == "409 event_changed"
  })
}

// A second look ends only when an astronomer says that they mean to end it.
import server/scenarios
import ./scenes {
  astronomer, candidate_ids, column, decide, record, refusal, sighting, statuses, take_job,
  to_erase, try_verdict, with_server,
}

with scenarios

test "a verdict from an old list doesn't undo a second look" {
  with_server(() => {
    record("a", bytes: 1000)
    take_job().finish([sighting(0)])
    (id, bob) = (candidate_ids("a")[0], astronomer("bob"))
    decide(id, "follow_up")

    for refused in [
      try_verdict(id, "rejected", bob),
      try_verdict(id, "archived"),
      try_verdict(id, "rejected", bob, ends_follow_up: false),
    ] {
      expect refusal(refused) == "409 kept_for_follow_up"
      expect refused.text_at("message").contains("astronomer:ann")
    }

    expect column("/candidates?status=follow_up", "judged_by") == ["astronomer:ann"]
    expect to_erase(1000).is_empty()

    expect try_verdict(id, "rejected", bob, ends_follow_up: true).status() == 200
    expect to_erase(1000) == ["a"]
  })
}

test "ends_follow_up has no effect on any other verdict or candidate" {
  with_server(() => {
    record("a", bytes: 1000)
    take_job().finish([sighting(0), sighting(1000)])
    ids = candidate_ids("a")
    expect try_verdict(ids[0], "rejected", ends_follow_up: true).status() == 200
    expect try_verdict(ids[1], "follow_up", ends_follow_up: true).status() == 200
    expect statuses("a") == ["rejected", "follow_up"]
    expect try_verdict(ids[1], "follow_up", astronomer("bob")).status() == 200
    expect statuses("a") == ["rejected", "follow_up"]
  })
}

import tasks
import server/scenarios
import ./scenes {
  Job, astronomer, machine, range_at, record, recorder, refusal, take_job, trials_of, try_claim,
  with_server,
}

with scenarios

test "machines share a recording's trials, and only finished ones count as searched" {
  with_server(() => {
    expect try_claim().status() == 204
    record("a", trials: 100)
    (first, second, third) = (take_job(40), take_job(40, machine(2)), take_job(40))
    expect [first, second, third].map(job => job.trials) == ["0-40", "40-80", "80-100"]
    expect try_claim().status() == 204

    second.finish()
    first.renew()
    expect trials_of("a") == "40-80 | 0-40 80-100 | "
    shown = astronomer().get("/recordings/a")
    expect shown.int_at("claims.size") == 2 and shown.text_at("claims.0.machine") == "machine:gpu1"

    first.give_back()
    expect refusal(first.try_report()) == "409 no_claim"
    expect refusal(second.try_report()) == "409 no_claim"
    expect take_job(10).trials == "0-10"
  })
}

test "only its holder reports on a claim, but an astronomer may end it" {
  with_server(() => {
    record("a")
    expect refusal(try_claim(by: astronomer())) == "403 wrong_role"
    expect try_claim(max_trials: 0).status() == 400
    job = take_job()
    expect refusal(Job { ..job, machine: machine(2) }.try_report()) == "403 not_holder"
    expect refusal(machine(2).delete(job.path)) == "403 not_holder"
    expect refusal(recorder().delete(job.path)) == "403 not_holder"
    expect astronomer().delete(job.path).status() == 204
    expect trials_of("a") == " | 0-100 | "
  })
}

test "machines that ask at once get different trials" {
  with_server(() => {
    record("a", trials: 30)
    replies = simulate(only: [], () => tasks.map_index(4, i => try_claim(10, machine(1 + i % 2))))
    given = replies.filter(reply => reply.status() == 201).map(reply => range_at(reply, "trials"))
    expect given.sorted() == ["0-10", "10-20", "20-30"]
  })
}

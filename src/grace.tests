// What a scene can't arrange: reports that are stopped partway, or that always overlap.
import sim
import ./interference
import ./neighbors { Reach }

with Grace = Ledger(Policy {
  disk_bytes: 1000,
  claim_time: 2s,
  interference: interference.Rule { min_beams: 2, reach: Reach { window_ms: 10, trials: 10 } },
  started_at: Clock.now(),
})

fn new_claim() -> Claim {
  Claim { id: "c", machine: "gpu", expires_at: Clock.now() + 2s }
}

fn has_run_out_after(time: Duration, holder: Claim) -> Bool {
  _ = tasks.sleep(time)
  Grace.run_out([holder]).has(holder.id)
}

test "a report that's stopped partway keeps its claim for the whole time" {
  holder = new_claim()
  expect not has_run_out_after(1500ms, holder)
  sim.allow_panics(1)
  tasks.isolated(() => {
    _hearing = Hearing(holder)
    panic("stopped")
  }) catch _ {}

  expect not has_run_out_after(1900ms, holder)
  expect has_run_out_after(200ms, holder)
}

test "a claim waits for a report that came in time, but not for those that follow it" {
  holder = new_claim()
  first = Hearing(holder)
  for _ in 0..3 { expect not has_run_out_after(1s, holder) }

  _late = Hearing(holder)
  first.keep_nothing()
  expect has_run_out_after(0s, holder)
}

import server/scenarios { start_command }
import ./main

with scenarios

test "the server won't start if two roles share a token" {
  (machine, recorder, astronomer) = each((1, 1, 2), (1, 2, 1), (2, 1, 1))
  settings: List<Str> = [
    "DISK_BYTES=1000",
    "MACHINE_TOKENS=gpu1:a-token-for-one-caller,gpu2:the-long-test-token-{machine}",
    "RECORDER_TOKENS=dish:the-long-test-token-{recorder}",
    "ASTRONOMER_TOKENS=ann:the-long-test-token-{astronomer}",
  ]

  scenarios.run(main.main, autostart: false, settings: settings, () => {
    server = start_command("")
    expect server.wait_for_exit(5s) == 2
    expect server.stderr().contains("shares a token")
    expect not server.stderr().contains("the-long-test-token")
  })
}

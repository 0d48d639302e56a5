import server/scenarios { anonymous, kill, start }
import ./scenes { astronomer, machine, refusal, try_recording, with_server }

with scenarios

test "a recording survives a crash, and its name can't be used again" {
  with_server(() => {
    expect try_recording("SB1_scan.0").status() == 201
    kill()
    start([])
    expect refusal(try_recording("SB1_scan.0")) == "409 name_taken"
  })
}

test "a recording needs a size, and a name that's safe for a file" {
  with_server(() => {
    for name in ["", "..", "a/b", "-rf", "a b", "é", "a".repeat(101)] {
      expect try_recording(name).status() == 400
    }

    expect try_recording("a", bytes: 0).status() == 400
    expect try_recording("a".repeat(100)).status() == 201
  })
}

test "only the recorder adds recordings" {
  with_server(() => {
    expect anonymous().post("/recordings", "\{}").status() == 401
    expect refusal(machine().post("/recordings", "\{}")) == "403 wrong_role"
    expect refusal(astronomer().post("/recordings", "\{}")) == "403 wrong_role"
  })
}

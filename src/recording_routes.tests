import server/scenarios { anonymous, kill, start }
import ./scenes {
  astronomer, column, machine, pulse_at, record, recorder, refusal, send, to_erase, trials_of,
  try_erased, try_recording, with_server,
}

with scenarios

test "a recording survives a crash, and its name can't be used again" {
  with_server(() => {
    expect try_recording("SB1_scan.0").status() == 201
    kill()
    start([])
    expect refusal(try_recording("SB1_scan.0")) == "409 name_taken"
  })
}

test "a recording needs a size, and a name that's safe for a file" {
  with_server(() => {
    for name in ["", "..", "a/b", "-rf", "a b", "é", "a".repeat(101)] {
      expect try_recording(name).status() == 400
    }

    expect try_recording("a", bytes: 0).status() == 400
    expect try_recording("a".repeat(100)).status() == 201
  })
}

test "only the recorder adds recordings" {
  with_server(() => {
    expect anonymous().post("/recordings", "\{}").status() == 401
    expect refusal(machine().post("/recordings", "\{}")) == "403 wrong_role"
    expect refusal(astronomer().post("/recordings", "\{}")) == "403 wrong_role"
  })
}

test "all of a new recording's trials are pending" {
  with_server(() => {
    record("a", trials: 500)
    expect trials_of("a") == " | 0-500 | "
    expect astronomer().get("/recordings/b").status() == 404
    expect anonymous().get("/recordings/a").status() == 401
  })
}

test "a range of trials can't be empty, backward or negative" {
  with_server(() => {
    for (from, to) in [(5, 5), (6, 5), (-1, 5)] {
      body = `{"name":"a","bytes":1,"trials":{` + "\"from\":{from},\"to\":{to}" + "}}"
      expect recorder().post("/recordings", body).status() == 400
    }
  })
}

test "recordings are listed in pages, by name" {
  with_server(() => {
    for name in ["c", "a", "b"] { record(name) }
    first = machine().get("/recordings?limit=2")
    expect first.text_at("items.0.name") == "a" and first.text_at("items.1.name") == "b"
    second = machine().get("/recordings?limit=2&from={first.text_at("next")}")
    expect second.text_at("items.0.name") == "c" and second.json_at("next") == "null"
  })
}

test "recordings with one standing are listed in pages, and an erased one isn't among the released" {
  with_server(() => {
    for name in ["d", "c", "b", "a"] { record(name, bytes: 100, trials: 1000) }
    expect send("b", [pulse_at(1000, 17, 400, 40.0)], machine(2)) == 1
    expect to_erase(900) == ["a", "c", "d"] and try_erased("c").status() == 204

    path = "/recordings?standing=released&limit=1"
    expect column(path, "name") == ["a"]
    second = "{path}&from={machine().get(path).text_at("next")}"
    expect column(second, "name") == ["d"] and machine().get(second).json_at("next") == "null"
    expect column("/recordings?standing=erased", "name") == ["c"]
  })
}

// What the tests that run the whole server have in common.
import json
import server/scenarios { Reply, TestClient, as_user }
import ./main

fn token(name: Str) -> Text { "the-long-test-token-of-{name}" }

pub fn with_server(scene: fn()) {
  scenarios.run(
    main.main,
    settings: [
      "MACHINE_TOKENS=gpu1:{token("gpu1")},gpu2:{token("gpu2")}",
      "RECORDER_TOKENS=dish:{token("dish")}",
      "ASTRONOMER_TOKENS=ann:{token("ann")}",
    ],
    scene,
  )
}

fn client(name: Str) -> TestClient {
  as_user(name).with_header("authorization", "Bearer {token(name)}")
}

pub fn machine(number: Int = 1) -> TestClient { client("gpu{number}") }
pub fn recorder() -> TestClient { client("dish") }
pub fn astronomer() -> TestClient { client("ann") }

// Returns the status and the code of an error, as in "409 name_taken".
pub fn refusal(reply: Reply) -> Text { "{reply.status()} {reply.text_at("error")}" }

pub fn try_recording(name: Str, bytes: Int = 100) -> Reply {
  recorder().post("/recordings", json.object().put("name", name).put("bytes", bytes).finish())
}

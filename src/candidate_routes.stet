// The routes by which astronomers look through candidates and give their verdicts.
import error
import json { Json }
import server/http { Request, Response, SignedIn }
import server/verbs { Verbs }
import ./access { Astronomer }
import ./candidate { Candidate, Pulse, Status }
import ./paging { Page, Wanted }
import ./state { database }
import ./verdicts

pub fn add_routes(edit router: http.Router<Text>) {
  router.read("GET /candidates", list_by_strength)
  router.read("GET /recordings/:name/candidates", list_by_time)
  router.write("PUT /candidates/:id/verdict", give_verdict)
}

pub data CandidateView is Json {
  id: Text,
  recording: Text,
  pulse: Pulse,
  reported_by: Text,
  status: Status,
  judged_by: Text?,
}

pub fn view(id: Str, candidate: Candidate) -> CandidateView {
  Candidate { recording, pulse, reported_by, status, judged_by } = candidate
  CandidateView { id, recording, pulse, reported_by, status, judged_by }
}

pub data WithStatus is http.Query {
  status: Status = :unresolved,
  from: Text = "",
  limit: paging.PageSize = 50,
}

fn list_by_strength(
  _: SignedIn<Text>,
  request: Request,
  wanted: WithStatus,
) -> Page<CandidateView> {
  database.read(request, state => {
    rows = state.candidates.all_by(it => it.strength).under(wanted.status.name).reversed()
    paging.reply(rows.page(wanted.from, wanted.limit, (id, row) => some(view(id, row))))
  })
}

fn list_by_time(
  _: SignedIn<Text>,
  request: Request,
  name: Str,
  wanted: Wanted,
) -> Page<CandidateView> {
  database.read(request, state => {
    if not state.recordings.has(name) { fail error.not_found() }
    rows = state.candidates.all_by(it => it.pulse).under(name)
    paging.reply(rows.page(wanted.from, wanted.limit, (id, row) => some(view(id, row))))
  })
}

pub table Verdict | status: Status {
  follow_up       | :follow_up
  rejected        | :rejected
  archived        | :archived
}

pub data Given is Json { verdict: Verdict, ends_follow_up: Bool = false }

// Releases go on when the service is full, so stopping one has to work too. Other verdicts can
// wait, and thousands of them would use up the reserve.
pub fn Given.may_use_reserve(self) -> Bool { @verdict is :follow_up }

fn give_verdict(astronomer: Astronomer, request: Request, id: Str, given: Given) -> Response {
  database.write(request, astronomer.caller, (state, tx) => {
    if given.may_use_reserve() { tx.allow_when_full() }
    judged = verdicts.judge(edit state, tx, id, given.verdict.status, given.ends_follow_up)
    http.json_of(200, view(id, judged))
  })
}

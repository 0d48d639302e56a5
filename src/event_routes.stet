// The routes by which astronomers look through events and judge each as a whole.
import error
import json { Json }
import system
import server/http { Request, Response, SignedIn }
import server/verbs { Verbs }
import ./access { Astronomer }
import ./candidate { Status }
import ./candidate_routes { CandidateView, Given, WithStatus }
import ./coverage { Range }
import ./events { Event }
import ./paging { Page, Wanted }
import ./policy
import ./ranking
import ./state { State, database }
import ./verdicts

pub fn add_routes(edit router: http.Router<Text>) {
  router.with(http.Options { cpu: 30s }, group => {
    group.read("GET /events", list_by_strength)
    group.read("GET /recordings/:name/events", list_by_time)
    group.read("GET /events/:id/candidates", list_candidates)
  })

  // Its reply regroups the pulses with that verdict, and a recording can have any number of them.
  router.with(http.Options { cpu: 30s, memory: system.no_limit }, group => {
    group.write("PUT /events/:id/verdict", give_verdict)
  })
}

data EventView is Json {
  id: Text,
  recording: Text,
  status: Status,
  pulses: Int,
  beams: List<Int>,
  first_ms: Int,
  last_ms: Int,
  trials: Range,
  peak: CandidateView,
}

fn view(state: State, event: Event) -> EventView {
  pulses = event.members.map(member => member.pulse)
  var from = pulses[0].trial, last = from
  for pulse in pulses {
    (from, last) = (min(from, pulse.trial), max(last, pulse.trial))
  }

  EventView {
    id: event.id(),
    recording: event.recording,
    status: event.status,
    pulses: pulses.size,
    beams: Set.of(pulses.map(pulse => Int(pulse.beam))).keys().sorted(),
    first_ms: event.first_ms(),
    last_ms: event.last_ms(),
    trials: Range { from, to: last + 1 },
    peak: candidate_routes.view(event.peak().id, event.peak_in(state)),
  }
}

fn list_by_strength(_: SignedIn<Text>, request: Request, wanted: WithStatus) -> Page<EventView> {
  reach = policy.current().interference.reach
  database.read(request, state => {
    ranking.page(
      state,
      wanted.status,
      reach,
      wanted.from,
      wanted.limit,
      event => view(state, event),
    )
  })
}

fn list_by_time(_: SignedIn<Text>, request: Request, name: Str, wanted: Wanted) -> Page<EventView> {
  reach = policy.current().interference.reach
  database.read(request, state => {
    if not state.recordings.has(name) { fail error.not_found() }
    var by_peak = Map<Text, Event>()
    for status in Status.all {
      for event in take events.with_status(state, name, status, reach) {
        by_peak[copy event.peak().id] = event
      }
    }

    rows = state.candidates.all_by(it => it.pulse).under(name)
    paging.reply(
      rows.page(wanted.from, wanted.limit, (id, _) => some(view(state, try by_peak.get(id))))
    )
  })
}

fn list_candidates(
  _: SignedIn<Text>,
  request: Request,
  id: Str,
  wanted: Wanted,
) -> Page<CandidateView> {
  reach = policy.current().interference.reach
  database.read(request, state => {
    event = events.find(state, id, reach)
    ids = Set.of(event.members.map(member => copy member.id))
    rows = state.candidates
      .all_by(it => it.pulse)
      .from((event.recording, event.first_ms()))
      .through((event.recording, event.last_ms()))

    paging.reply(rows.page(wanted.from, wanted.limit, (each, row) => {
      if ids.has(each) { some(candidate_routes.view(each, row)) } else { none }
    }))
  })
}

fn give_verdict(astronomer: Astronomer, request: Request, id: Str, given: Given) -> Response {
  database.write(request, astronomer.caller, (state, tx) => {
    if given.may_use_reserve() { tx.allow_when_full() }
    reach = policy.current().interference.reach
    judged =
      verdicts.judge_event(edit state, tx, id, given.verdict.status, given.ends_follow_up, reach)
    http.json_of(200, view(state, judged))
  })
}

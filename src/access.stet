// Who may do what. Everyone with a token may read everything, and each write is for one role.
import error
import settings
import server/auth
import server/config
import server/http { SignedIn }
import server/saved_state { Tx }
import server/verbs
import ./coverage { Claim }

pub type Role = machine | recorder | astronomer

pub data Tokens { machines: config.Tokens, recorders: config.Tokens, astronomers: config.Tokens }

pub fn tokens_from_env() -> Tokens {
  machines = config.tokens_from_env("MACHINE_TOKENS")
  recorders = config.tokens_from_env("RECORDER_TOKENS")
  astronomers = config.tokens_from_env("ASTRONOMER_TOKENS")
  if recorders.overlaps(machines) {
    fail settings.invalid("RECORDER_TOKENS", "shares a token with a machine")
  }

  if astronomers.overlaps(machines) or astronomers.overlaps(recorders) {
    fail settings.invalid("ASTRONOMER_TOKENS", "shares a token with a machine or a recorder")
  }

  Tokens { machines, recorders, astronomers }
}

// A caller's id begins with their role, so that one name in two lists is two callers.
pub fn sign_in(tokens: Tokens, request: http.SignInRequest) -> auth.SignIn<Text> {
  for role in Role.all {
    listed = match role {
      :machine => tokens.machines
      :recorder => tokens.recorders
      :astronomer => tokens.astronomers
    }

    proof = auth.verify_token(request.bearer(), listed) else continue
    return auth.by_proof_lookup(proof, proved => :found("{role.name}:{proved.id}", Int(role)))
  }

  :unknown
}

// The roles aren't ranks: an astronomer can't do a machine's work, or the recorder's.
fn require_role(caller: SignedIn<Text>, role: Role) {
  claim succeeds == (caller.role == Int(role))

  if caller.role != Int(role) {
    fail error.forbidden("this needs the {role} role", "wrong_role")
  }
}

// The telescope's own software, which writes recordings to the disk and erases them.
pub check Recorder { pub caller: SignedIn<Text> }

pub Recorder is verbs.Caller<Text> {
  checks = ["recorder"]

  fn admit(take by: SignedIn<Text>, _given: (), edit _tx: verbs.NoDatabase) -> Recorder {
    require_role(by, :recorder)
    Recorder { caller: by }
  }
}

// A computer that searches recordings.
pub check Machine { pub caller: SignedIn<Text> }

pub Machine is verbs.Caller<Text> {
  checks = ["machine"]

  fn admit(take by: SignedIn<Text>, _given: (), edit _tx: verbs.NoDatabase) -> Machine {
    require_role(by, :machine)
    Machine { caller: by }
  }
}

pub check Astronomer { pub caller: SignedIn<Text> }

pub Astronomer is verbs.Caller<Text> {
  checks = ["astronomer"]

  fn admit(take by: SignedIn<Text>, _given: (), edit _tx: verbs.NoDatabase) -> Astronomer {
    require_role(by, :astronomer)
    Astronomer { caller: by }
  }
}

pub fn is_by_astronomer(tx: Tx) -> Bool { tx.role == Int(Role.astronomer) }

// A route's caller has been checked already, but the rules and their proofs only see the change.
pub fn require_astronomer(tx: Tx) {
  if not is_by_astronomer(tx) {
    fail error.forbidden("this needs the astronomer role", "wrong_role")
  }
}

pub fn require_holder(tx: Tx, holder: Claim) {
  if tx.user_id != holder.machine { fail error.forbidden("that claim isn't yours", "not_holder") }
}

// An astronomer may end any claim, since a stuck machine could go on renewing one forever.
pub fn require_holder_or_astronomer(tx: Tx, holder: Claim) {
  if not is_by_astronomer(tx) { require_holder(tx, holder) }
}

// Who may do what. Each kind of caller has its own list of tokens in the settings.
import error
import settings
import server/auth
import server/config
import server/http { SignedIn }
import server/verbs
import ./state { Solution }

pub const center_role = 1
pub const technician_role = 2
pub const staff_role = 3

pub type Tokens { centers: config.Tokens, technicians: config.Tokens, staff: config.Tokens }

pub fn read_tokens() -> Tokens {
  Tokens {
    centers: optional_tokens("CENTER_TOKENS"),
    technicians: optional_tokens("TECHNICIAN_TOKENS"),
    staff: config.tokens_from_env("STAFF_TOKENS"),
  }
}

fn optional_tokens(setting: Literal) -> config.Tokens {
  if settings.has(setting) { config.tokens_from_env(setting) } else { config.empty_tokens() }
}

pub fn sign_in(tokens: Tokens, request: http.SignInRequest) -> auth.SignIn<Text> {
  if auth.verify_token(request.bearer(), tokens.centers) is some(proof) {
    return auth.by_proof(proof, center_role)
  }

  if auth.verify_token(request.bearer(), tokens.technicians) is some(proof) {
    return auth.by_proof(proof, technician_role)
  }

  auth.by_proof(auth.verify_token(request.bearer(), tokens.staff), staff_role)
}

// A technician, or one of the staff.
pub type Technician = verbs.HasRole<Text, technician_role>

// A processing center. Higher roles don't include this one, since positions are kept by center.
pub check Center { pub caller: SignedIn<Text> }

pub Center is verbs.Caller<Text> {
  checks = ["center"]
  fn admit(take by: SignedIn<Text>, _given: (), edit _tx: verbs.NoDatabase) -> Center {
    if by.role != center_role { fail error.forbidden(code: "centers_only") }
    Center { caller: by }
  }
}

// Anyone who reads solutions. Surveyors don't sign in.
pub type Reader = http.IfSignedIn<Text>

// `role` is none for someone who isn't signed in.
pub fn may_see(role: Int?, solution: Solution) -> Bool {
  solution.status is :published or role == staff_role
}

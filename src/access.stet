// Who may do what. Each route's first parameter is one of the callers that are declared here.
import error
import server/auth
import server/config
import server/http { SignedIn }
import server/verbs { NoDatabase }

// Roles aren't ranks, so they're always compared with `==`.
pub const booking_role = 1

pub data Tokens { booking: config.Tokens }

pub fn tokens_from_settings() -> Tokens {
  Tokens { booking: config.tokens_from_env("BOOKING_TOKENS") }
}

pub fn sign_in(tokens: Tokens, request: http.SignInRequest) -> auth.SignIn<Text> {
  auth.by_proof(auth.verify_token(request.bearer(), tokens.booking), booking_role)
}

pub check BookingSystem { pub caller: SignedIn<Text> }

pub BookingSystem is verbs.Caller<Text> {
  checks = ["booking system"]

  fn admit(take by: SignedIn<Text>, _given: (), edit _tx: NoDatabase) -> BookingSystem {
    if by.role != booking_role { fail error.forbidden("only the booking system may do this") }
    BookingSystem { caller: by }
  }
}

// Who may do what. Each route's first parameter is one of the callers that are declared here.
import codec
import error
import settings
import server/auth
import server/config
import server/http { SignedIn }
import server/verbs { NoDatabase }
import ./state { database }

// Roles aren't ranks, so they're always compared with `==`.
pub const hotelier_role = 0
pub const booking_role = 1
pub const moderator_role = 2

pub data Tokens { booking: config.Tokens, moderators: config.Tokens }

pub fn tokens_from_settings() -> Tokens {
  booking = config.tokens_from_env("BOOKING_TOKENS")
  moderators = config.tokens_from_env("MODERATOR_TOKENS")
  if moderators.overlaps(booking) or moderators.names().any(name => booking.has(name)) {
    fail settings.invalid("MODERATOR_TOKENS", "shares a name or a token with BOOKING_TOKENS")
  }

  Tokens { booking, moderators }
}

pub fn sign_in(tokens: Tokens, request: http.SignInRequest) -> auth.SignIn<Text> {
  if auth.verify_token(request.bearer(), tokens.booking) is some(proof) {
    return auth.by_proof(proof, booking_role)
  }

  if auth.verify_token(request.bearer(), tokens.moderators) is some(proof) {
    return auth.by_proof(proof, moderator_role)
  }

  auth.by_hash(request.bearer(), hash => {
    (hotel, _) =
      database.state().hotelier_keys.find(it => it.hash, codec.hex(hash)) else return :unknown
    :found(hotelier_id(hotel), hotelier_role)
  })
}

fn hotelier_id(hotel: Str) -> Text { "hotelier:{hotel}" }

pub check BookingSystem { pub caller: SignedIn<Text> }

pub BookingSystem is verbs.Caller<Text> {
  checks = ["booking system"]

  fn admit(take by: SignedIn<Text>, _given: (), edit _tx: NoDatabase) -> BookingSystem {
    if by.role != booking_role { fail error.forbidden("only the booking system may do this") }
    BookingSystem { caller: by }
  }
}

pub check Moderator { pub caller: SignedIn<Text> }

pub Moderator is verbs.Caller<Text> {
  checks = ["moderator"]

  fn admit(take by: SignedIn<Text>, _given: (), edit _tx: NoDatabase) -> Moderator {
    if by.role != moderator_role { fail error.forbidden("only a moderator may do this") }
    Moderator { caller: by }
  }
}

// Someone who may read the reports of the hotel in the path.
pub check ReportReader { pub readonly hotel: Text }

data InPath { id: Text }

pub ReportReader is verbs.Caller<Text> {
  checks = ["the hotel's hotelier, or a moderator"]

  fn admit(take by: SignedIn<Text>, given: InPath, edit _tx: NoDatabase) -> ReportReader {
    is_own = by.role == hotelier_role and by.id == hotelier_id(given.id)
    if not is_own and by.role != moderator_role {
      fail error.forbidden("only this hotel's hotelier or a moderator may see this")
    }

    ReportReader { hotel: given.id }
  }
}

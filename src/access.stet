// Who may do what. Each route's first parameter is one of the callers that are declared here.
import codec
import error
import settings
import server/auth
import server/config
import server/http { SignedIn }
import server/rules
import server/verbs { NoDatabase }
import ./state { database, State }

// Roles aren't ranks, so they're always compared with `==`.
pub const hotelier_role = 0
pub const booking_role = 1
pub const moderator_role = 2

pub data Tokens { booking: config.Tokens, moderators: config.Tokens }

pub fn tokens_from_settings() -> Tokens {
  booking = config.tokens_from_env("BOOKING_TOKENS")
  moderators = config.tokens_from_env("MODERATOR_TOKENS")
  if moderators.overlaps(booking) or moderators.names().any(name => booking.has(name)) {
    fail settings.invalid("MODERATOR_TOKENS", "shares a name or a token with BOOKING_TOKENS")
  }

  Tokens { booking, moderators }
}

pub fn sign_in(tokens: Tokens, request: http.SignInRequest) -> auth.SignIn<Text> {
  // Each of the staff's roles takes a token from its own list. Anyone else is looked up by key.
  claim before auth.by_proof(_, role) {
    spec list = if role == booking_role { tokens.booking } else { tokens.moderators }
    (role == booking_role or role == moderator_role)
      and any auth.verify_token(_, listed) returned some(_) { identical(listed, list) }
  }

  if auth.verify_token(request.bearer(), tokens.booking) is some(proof) {
    return auth.by_proof(proof, booking_role)
  }

  if auth.verify_token(request.bearer(), tokens.moderators) is some(proof) {
    return auth.by_proof(proof, moderator_role)
  }

  auth.by_hash(request.bearer(), hash => key_holder(database.state(), codec.hex(hash)))
}

fn key_holder(state: State, hash: Text) -> auth.LookupResult<Text> {
  // A key signs in nobody but the hotelier that it was last issued for.
  claim result is :unknown
    or (result is :found(id, role) and role == hotelier_role and any hotel: Text {
      state.hotelier_keys.row(hotel)?.hash == hash and is_hotelier_of(id, hotel)
    })

  (hotel, _) = state.hotelier_keys.find(it => it.hash, hash) else return :unknown
  :found(hotelier_id(hotel), hotelier_role)
}

pub fn hotelier_id(hotel: Str) -> Text {
  claim is_hotelier_of(result, hotel)

  "hotelier:{hotel}"
}

spec fn is_hotelier_of(id: Str, hotel: Str) -> Bool { id.bytes == "hotelier:".bytes + hotel.bytes }

pub proof fn hotelier_has_one_hotel(id: Text, one: Text, other: Text) {
  require is_hotelier_of(id, one), is_hotelier_of(id, other)
  claim one == other
}

pub check BookingSystem { pub readonly caller: SignedIn<Text> }

pub BookingSystem is verbs.Caller<Text> {
  checks = ["booking system"]

  fn admit(take by: SignedIn<Text>, _given: (), edit _tx: NoDatabase) -> BookingSystem {
    claim succeeds == (old by.role == booking_role)

    if by.role != booking_role { fail error.forbidden("only the booking system may do this") }
    BookingSystem { caller: by }
  }
}

pub check Moderator { pub readonly caller: SignedIn<Text> }

pub Moderator is verbs.Caller<Text> {
  checks = ["moderator"]

  fn admit(take by: SignedIn<Text>, _given: (), edit _tx: NoDatabase) -> Moderator {
    claim succeeds == (old by.role == moderator_role)

    if by.role != moderator_role { fail error.forbidden("only a moderator may do this") }
    Moderator { caller: by }
  }
}

data InPath { id: Text }

// The hotelier of the hotel in the path. Their writes ignore idempotency keys, which the store
// would otherwise keep without limit.
pub check Hotelier { pub readonly caller: rules.Actor<Text>, pub readonly hotel: Text }

pub Hotelier is verbs.Caller<Text> {
  checks = ["the hotel's hotelier"]

  fn admit(take by: SignedIn<Text>, given: InPath, edit _tx: NoDatabase) -> Hotelier {
    claim succeeds == (old by.role == hotelier_role and is_hotelier_of(old by.id, given.id))
    claim if succeeds { result.hotel == given.id }

    if not runs_hotel(by, given.id) {
      fail error.forbidden("only this hotel's hotelier may do this")
    }

    Hotelier { caller: rules.caller(by).ignore_idempotency_key(), hotel: given.id }
  }
}

fn runs_hotel(caller: SignedIn<Text>, hotel: Str) -> Bool {
  caller.role == hotelier_role and caller.id == hotelier_id(hotel)
}

// Someone who may read the reports and the ratings of the hotel in the path.
pub check ReportReader { pub readonly hotel: Text, pub readonly is_moderator: Bool }

spec fn may_read_reports(caller: SignedIn<Text>, hotel: Str) -> Bool {
  caller.role == moderator_role
    or (caller.role == hotelier_role and is_hotelier_of(caller.id, hotel))
}

pub ReportReader is verbs.Caller<Text> {
  checks = ["the hotel's hotelier, or a moderator"]

  fn admit(take by: SignedIn<Text>, given: InPath, edit _tx: NoDatabase) -> ReportReader {
    claim succeeds == may_read_reports(old by, given.id)
    claim if succeeds { result.hotel == given.id }
    claim if succeeds { result.is_moderator == (old by.role == moderator_role) }

    if not runs_hotel(by, given.id) and by.role != moderator_role {
      fail error.forbidden("only this hotel's hotelier or a moderator may see this")
    }

    ReportReader { hotel: given.id, is_moderator: by.role == moderator_role }
  }
}

// Who is calling. Members are the router's `Staff`, so a sensor's token opens only the routes that
// take a plain `SignedIn`.
import settings
import server/auth
import server/config
import server/http

const sensor_role = 0
pub const member_role = 1

pub type Household { members: config.Tokens, sensors: config.Tokens }

pub fn Household.from_settings() -> Household {
  members = config.tokens_from_env("MEMBER_TOKENS")
  sensors = config.tokens_from_env("SENSOR_TOKENS")
  if sensors.overlaps(members) or sensors.names().any(name => members.has(name)) {
    fail settings.invalid("SENSOR_TOKENS", "shares a name or a token with MEMBER_TOKENS")
  }

  Household { members, sensors }
}

pub fn Household.sign_in(self, request: http.SignInRequest) -> auth.SignIn<Text> {
  if auth.verify_token(request.bearer(), @members) is some(member) {
    return auth.by_proof(member, member_role)
  }

  auth.by_proof(auth.verify_token(request.bearer(), @sensors), sensor_role)
}

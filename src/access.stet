// Who is calling, and what they may ask for.
import net
import server/auth_throttle
import server/config
import ./protocol { Credentials, Request, Role }
import ./rejection { Rejection }

// Only `Tokens.sign_in` makes one of these.
pub type Caller { pub readonly role: Role, pub readonly name: Text }

pub type Tokens { coordinators: config.Tokens, tablets: config.Tokens }

pub fn Tokens.from_env() -> Tokens {
  coordinators = config.tokens_from_env("COORDINATOR_TOKENS")
  tablets = config.tokens_from_env("TABLET_TOKENS")
  if tablets.overlaps(coordinators) {
    fail config.invalid("TABLET_TOKENS", "has a token that is also a coordinator's")
  }

  Tokens { coordinators, tablets }
}

pub fn Tokens.sign_in(self, socket: net.Conn, credentials: Credentials) -> Caller {
  tokens = if credentials.role is :coordinator { @coordinators } else { @tablets }
  match auth_throttle.verify_token_text(socket, credentials.token, tokens) {
    :valid(name) => Caller { role: credentials.role, name }
    :invalid => fail Rejection.unauthorized
    :try_later => fail Rejection.down
  }
}

pub fn Caller.may(self, request: Request) -> Bool {
  @role is :coordinator or request is :command(:record(_))
}

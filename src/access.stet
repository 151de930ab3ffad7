// Who may do what.
import net
import server/auth_throttle
import server/config
import ./protocol { Request }
import ./rejection { Rejection }

// The tokens file gives a role by its number.
table Role | number: Int {
  reviewer | 1
  rig      | 2
  uploader | 3
}

fn Role.may(self, request: Request) -> Bool {
  match request {
    :decision(..) => self is :uploader
    :begin(..) | :report(..) | :end(_) => self is :rig
    :withdraw(..) | :recall(..) | :justify(..) | :retract(..) | :sign(..) => self is :reviewer
    :query(_) | :ping => true
  }
}

pub type Accounts { tokens: config.Tokens, roles: Map<Text, Role> }

pub fn Accounts.load(file: Path) -> Accounts {
  tokens = config.tokens_from_file(file)
  var roles = Map<Text, Role>()
  for role in Role.all {
    for name in tokens.names_with(role.number) {
      // Signing in gives just a name, so each of a name's tokens has to have the same role.
      if roles.get(name) is some(other) and other != role {
        fail config.exit_error(2, "{name} has two roles in the tokens file")
      }

      roles[name] = role
    }
  }

  for name in tokens.names() {
    if not roles.has(name) {
      fail config.exit_error(2, "{name} needs a role of 1, 2 or 3")
    }
  }

  Accounts { tokens, roles }
}

pub type Client { pub readonly name: Text, role: Role }

pub fn Accounts.sign_in(self, socket: net.Conn, token: Str) -> Client fails Rejection {
  match auth_throttle.verify_token_text(socket, token, @tokens) {
    :valid(name) => Client { name, role: @roles.get(name) else panic("each name has a role") }
    :invalid => fail Rejection(:denied, "wrong token")
    :try_later => fail Rejection(:denied, "too many wrong tokens, so try later")
  }
}

pub fn Client.check_may(self, request: Request) fails Rejection {
  if not @role.may(request) {
    fail Rejection(:denied, "the {@role.name} role can't do that")
  }
}

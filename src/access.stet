// Decides who a token belongs to.
import net
import server/auth_throttle
import server/config
import ./names { Name }
import ./rejection { Rejection }

pub type Role = operator | agent

pub data Credential { role: Role, token: Text }

// An agent's token is listed under the name of its machine.
pub type Caller = operator | agent(machine: Name)

pub fn identify(socket: net.Conn, credential: Credential, operators: config.Tokens) -> Caller {
  match credential.role {
    :operator => {
      _ = owner_of(socket, credential.token, operators)
      :operator
    }
    :agent => {
      name = owner_of(socket, credential.token, config.LiveTokens.tokens().value)
      :agent(Name.of(name) else fail Rejection.bad_token)
    }
  }
}

fn owner_of(socket: net.Conn, token: Str, tokens: config.Tokens) -> Text {
  match auth_throttle.verify_token_text(socket, token, tokens) {
    :valid(name) => name
    :invalid => fail Rejection.bad_token
    :try_later => fail Rejection.try_again
  }
}

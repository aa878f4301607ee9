// Decides who a token belongs to.
import net
import server/auth_throttle
import server/config
import ./rejection { Rejection }

pub type Caller = operator(name: Text)

pub fn identify(socket: net.Conn, token: Str, operators: config.Tokens) -> Caller {
  match auth_throttle.verify_token_text(socket, token, operators) {
    :valid(name) => :operator(name)
    :invalid => fail Rejection.bad_token
    :try_later => fail Rejection.try_again
  }
}

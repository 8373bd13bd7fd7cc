// Who may connect, and as what.
import net
import server/auth_throttle
import server/config

// Students' devices only watch. Staff tablets watch too, and may change the schedule.
pub type Role = student | staff

pub type Access { students: config.Tokens, staff: config.Tokens }

pub fn Access.from_env() -> Access {
  staff = config.tokens_from_env("STAFF_TOKENS")
  students = config.tokens_from_env("STUDENT_TOKENS")
  if students.overlaps(staff) {
    fail config.invalid("STUDENT_TOKENS", "has a token that's also in STAFF_TOKENS")
  }

  Access { students, staff }
}

// Only `admit` can make one, so a client can't be given a role any other way.
pub type Pass { pub readonly role: Role, pub readonly name: Text }

pub fn Access.admit(self, socket: net.Conn, role: Role, token: Str) -> Pass? {
  // A token is checked against its own role's list, and admits the client exactly if it's valid.
  claim before auth_throttle.verify_token_text(_, checked, tokens) {
    checked == token and identical(tokens, if role is :staff { @staff } else { @students })
  }

  claim (result is not none) == (auth_throttle.verify_token_text returned :valid(_))
  claim if result is some(pass) { pass.role == role }

  tokens = match role {
    :student => @students
    :staff => @staff
  }

  :valid(name) = auth_throttle.verify_token_text(socket, token, tokens) else return none
  Pass { role, name }
}

// Who may connect, and as what.
import net
import server/auth_throttle
import server/config

// Students' devices only watch. Staff tablets watch too, and may change the schedule.
pub type Role = student | staff

pub type Access { students: config.Tokens, staff: config.Tokens }

pub fn Access.from_env() -> Access {
  staff = config.tokens_from_env("STAFF_TOKENS")
  students = config.tokens_from_env("STUDENT_TOKENS")
  if students.overlaps(staff) {
    fail config.invalid("STUDENT_TOKENS", "has a token that's also in STAFF_TOKENS")
  }

  Access { students, staff }
}

pub fn Access.admits(self, socket: net.Conn, role: Role, token: Str) -> Bool {
  tokens = match role {
    :student => @students
    :staff => @staff
  }

  auth_throttle.verify_token_text(socket, token, tokens) is :valid(_)
}

// Signing up, logging in and out, and appointing moderators.
import error
import server/db { Tx }
import server/http { Anyone, NoLimit, Request, Response, SignedIn, Staff }
import server/members
import server/verbs { Verbs }
import ./database { accounts }

// In order of rank, since the library knows a role by its number. Its `Staff` are the moderators
// and the admins.
pub type Role = member | moderator | admin

pub fn add_first_admin() {
  members.add_admin_from_env("ADMIN_NAME", "ADMIN_PASSWORD", accounts, role: Int(Role.admin))
}

pub fn add_routes(edit router: http.Router<Text>) {
  // These hash a password, so they get a longer time limit. server/members limits their rate.
  router.with(members.slow, group => {
    group.write("POST /join", join)
    group.write("POST /login", log_in)
  })

  router.write("POST /logout", log_out)
  router.change("PUT /moderators/:id", appoint)
  router.change("DELETE /moderators/:id", dismiss)
}

fn join(_: Anyone<NoLimit>, request: Request) -> Response {
  members.sign_up_by_name(request, accounts)
}

fn log_in(_: Anyone<NoLimit>, request: Request) -> Response {
  members.log_in_by_name(request, accounts)
}

fn log_out(member: SignedIn<Text>, request: Request) -> Response {
  members.log_out(request, member, accounts)
}

fn appoint(staff: Staff<Text>, edit tx: Tx, id: Str) { set_role(staff, edit tx, id, :moderator) }

fn dismiss(staff: Staff<Text>, edit tx: Tx, id: Str) { set_role(staff, edit tx, id, :member) }

fn set_role(staff: Staff<Text>, edit tx: Tx, id: Str, role: Role) {
  if staff.role < Int(Role.admin) { fail error.forbidden("Only an admin appoints moderators.") }
  members.set_role(edit tx, id, Int(role), members.as_staff(staff), accounts)
}

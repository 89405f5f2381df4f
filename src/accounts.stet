// Signing up, logging in and roles. Accounts are disabled and never deleted, since votes and field
// checks refer to them.
import error
import json { Json }
import server/account
import server/http { Anyone, NoLimit, Request, Response, SignedIn, Staff }
import server/members
import server/verbs { Verbs }
import ./access { Role }
import ./paging { Page, Wanted }
import ./reading
import ./state { database }

pub fn add_routes(edit router: http.Router<Text>) {
  router.write("POST /logout", log_out)
  router.read("GET /me", show_me)
  router.read("GET /members", list_members)
  router.write("PATCH /members/:id", change_member)

  // These hash a password, so they get a longer time limit.
  router.with(members.slow, group => {
    group.write("POST /join", join)
    group.write("POST /login", log_in)
    group.write("PUT /me/password", change_password)
  })
}

data MemberReply is Json { id: Text, name: Text, role: Role, is_disabled: Bool }

fn member_reply(member: members.Member) -> MemberReply {
  role = access.role_of(member.role)
  MemberReply { id: member.id, name: member.name, role, is_disabled: member.disabled }
}

// server/members limits the rate of these two itself.
fn join(_: Anyone<NoLimit>, request: Request) -> Response {
  members.sign_up_and_log_in(request, members.login_in(request, "name"), database, (_, member) => {
    http.json_of(201, member_reply(member.to_member()))
  })
}

fn log_in(_: Anyone<NoLimit>, request: Request) -> Response {
  members.log_in(request, members.login_in(request, "name"), database, (_, member) => {
    http.json_of(200, member_reply(member))
  })
}

fn log_out(caller: SignedIn<Text>, request: Request) -> Response {
  members.log_out(request, caller, database)
}

data PasswordForm is Json { old_password: account.Password, new_password: account.Password }

fn change_password(caller: SignedIn<Text>, request: Request, form: PasswordForm) -> Response {
  members.new_password(
    request,
    caller,
    form.old_password,
    form.new_password,
    database,
    (_, member) => { http.json_of(200, member_reply(member)) },
  )
}

fn show_me(caller: SignedIn<Text>) -> MemberReply {
  reading.from_members(caller, (_, member) => member_reply(member))
}

fn list_members(caller: Staff<Text>, wanted: Wanted) -> Page<MemberReply> {
  reading.from_members(http.caller_of_staff(caller), (everyone, member) => {
    access.permit_rank(member.role, :manage_members)
    page = everyone.list(wanted.from, wanted.limit)
    Page { items: page.items.map(member_reply), next: page.next }
  })
}

data MemberForm is Json { role: Role?, is_disabled: Bool? }

// server/members lets a caller change only members of a lower rank. So only a head admin can change
// an admin, and nobody can change a head admin.
fn change_member(caller: Staff<Text>, request: Request, id: Str, form: MemberForm) -> Response {
  database.write(request, caller, (_, tx) => {
    access.permit(tx, :manage_members)
    if form.role == :head_admin {
      fail error.forbidden("No request can make a head admin.", code: "outranked")
    }

    if form.is_disabled == true {
      members.disable(edit tx, id, members.as_staff(caller), database)
    }

    if form.is_disabled == false {
      members.enable(edit tx, id, members.as_staff(caller), database)
    }

    if form.role is some(role) {
      members.set_role(edit tx, id, role.rank, members.as_staff(caller), database)
    }

    http.json_of(200, member_reply(error.found(tx.members.get(id))))
  })
}

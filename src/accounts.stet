// Logging in, the admin's routes for accounts, and adding an admin. Nobody can sign themselves up.
import error
import json { Json }
import settings
import server/account
import server/http { Anyone, Created, NoLimit, Reply, Request, Response, SignedIn }
import server/members
import server/verbs { Verbs }
import ./access { Admin, Role }
import ./state { database }

pub fn add_routes(edit router: http.Router<Text>) {
  router.write("POST /logout", log_out)
  router.read("GET /accounts", list)
  router.write("DELETE /accounts/:member", remove)

  // Hashing a password needs a longer time limit.
  router.with(members.slow, group => {
    group.write("POST /login", log_in)
    group.write("PUT /password", change_password)
    group.write("POST /accounts", create)
  })
}

data AccountView is Json { id: Text, name: Text, role: Role }

fn view(member: members.Member) -> AccountView {
  AccountView { id: member.id, name: member.name, role: Role.of_rank(member.role) }
}

// server/members limits wrong guesses itself, and adds the session's token to the reply.
fn log_in(_: Anyone<NoLimit>, request: Request) -> Response {
  login = members.login_in(request, "name")
  members.log_in(request, login, database, (_, member) => http.json_of(200, view(member)))
}

fn log_out(caller: SignedIn<Text>, request: Request) -> Response {
  members.log_out(request, caller, database)
}

data PasswordChange is Json { password: account.Password, new_password: account.Password }

fn change_password(caller: SignedIn<Text>, request: Request, change: PasswordChange) -> Response {
  members.new_password(
    request,
    caller,
    change.password,
    change.new_password,
    database,
    (_, member) => http.json_of(200, view(member)),
  )
}

data NewAccount is Json { name: Text, password: Text, role: Role }

fn create(admin: Admin, request: Request, new: NewAccount) -> Response {
  // Otherwise a stolen account could make a later admin, and have that one remove the county's.
  error.check(new.role is not :admin, "an admin can only be added when the server starts")
  password = members.hash_password(new.password, database)
  database.write(request, admin, (_, tx) => {
    member = members.add_account(edit tx, new.name, password, database)
    members.set_role(edit tx, member.id, new.role.rank(), members.as_staff(admin), database)
    Created(AccountView { id: member.id, name: member.name, role: new.role }).respond()
  })
}

data AccountList is Json { accounts: List<AccountView> }

fn list(_: Admin) -> AccountList {
  AccountList { accounts: database.members().list().items.map(member => view(member)) }
}

// What the member entered belongs to the county, so it stays. `as_staff` covers only lower ranks,
// so an admin gets 403 for their own account or a later admin's.
fn remove(admin: Admin, request: Request, member: Str) -> Response {
  database.write(request, admin, (_, tx) => {
    members.remove_account(edit tx, member, members.as_staff(admin), database)
    http.empty(204)
  })
}

// main calls this at each start. It's the only way to add an admin.
pub fn add_admin_if_new() {
  accounts = database.members()

  // Every admin who is here already ranks below the next one, so the library would warn that they
  // don't work.
  if settings.text("ADMIN_NAME") is some(name) and accounts.by_name(name) is some(named) {
    if Role.of_rank(named.role) is :admin { return }
  }

  rank = rank_of_next_admin(accounts.list().items)
  members.add_admin_from_env("ADMIN_NAME", "ADMIN_PASSWORD", database, role: rank)
}

// An admin may remove just those of a lower rank. So each new one is ranked above everyone who is
// there already, and can remove any of them, while none of them can remove the new one.
fn rank_of_next_admin(accounts: [members.Member]) -> Int {
  claim Role.of_rank(result) is :admin
  claim every account in accounts { account.role < result }

  highest = accounts.map(account => account.role).max() else return Role.admin.rank()
  max(highest + 1, Role.admin.rank())
}

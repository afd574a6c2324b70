import tasks
import server/scenarios { anonymous, checkpoint, power_loss, start }
import ./county {
  account_json, account_path, add_batch, admin, freeze, hire, new_audit, put_seed, seeded_audit,
  try_login, with_server,
}

with scenarios

test "only the admin manages accounts" {
  with_server(() => {
    sue = hire("sue", "supervisor")
    expect admin().get("/accounts").text_at("accounts.1.role") == "supervisor"
    expect sue.get("/accounts").status() == 403
    expect sue.post("/accounts", account_json("cal", "clerk")).status() == 403
    expect anonymous().post("/accounts", account_json("cal", "clerk")).status() == 401
    expect admin().post("/accounts", account_json("sue", "clerk")).status() == 409
    expect admin().post("/accounts", account_json("abe", "admin")).status() == 400
  })
}

test "a removed account stops working at once, and the admin's can't be removed" {
  with_server(() => {
    (ada, sue) = (admin(), hire("sue", "supervisor"))
    accounts = ada.get("/accounts")
    expect sue.post("/audits", `{"name":"May"}`).status() == 201
    expect ada.delete("/accounts/{accounts.text_at("accounts.1.id")}").status() == 204
    expect sue.post("/audits", `{"name":"June"}`).status() == 401
    expect ada.delete("/accounts/{accounts.text_at("accounts.0.id")}").status() == 403
  })
}

test "a member replaces the password that the admin chose" {
  with_server(() => {
    cal = hire("cal", "clerk")
    change = `{"password":"cal password","new_password":"only cal knows"}`
    expect cal.put("/password", change).status() == 200
    expect anonymous().post("/login", "name=cal&password=cal+password", :form).status() == 401
    login = anonymous().post("/login", "name=cal&password=only+cal+knows", :form)
    expect login.text_at("role") == "clerk"
  })
}

test "a password isn't replaced without the old one" {
  with_server(() => {
    change = `{"password":"a wrong guess","new_password":"only cal knows"}`
    reply = hire("cal", "clerk").put("/password", change)
    expect reply.status() == 403 and reply.text_at("error") == "bad_password"
    expect try_login("cal").status() == 200
  })
}

test "logging out ends just that session, and a restart doesn't bring it back" {
  with_server(() => {
    (first, second) = (hire("cal", "clerk"), county.log_in("cal"))
    expect second.post("/logout", "").status() == 204
    expect second.get("/audits").status() == 401 and first.get("/audits").status() == 200
    start([])
    expect second.get("/audits").status() == 401 and first.get("/audits").status() == 200
  })
}

fn restart_with_admin(name: Str, in_capitals: Bool = false) {
  spelling = if in_capitals { name.upper_ascii() } else { name }
  start(["ADMIN_NAME={spelling}", "ADMIN_PASSWORD={name} password"])
}

test "a later admin removes an earlier one for good, and what that one entered keeps her name" {
  with_server(() => {
    ada = admin()
    audit = seeded_audit(ada)

    restart_with_admin("bea")
    bea = county.log_in("bea")
    for i, name in ["ada", "bea"] {
      expect ada.get("/accounts").text_at("accounts.{i}.name") == name
      expect bea.get("/accounts").text_at("accounts.{i}.role") == "admin"
    }

    expect ada.delete(account_path("bea")).status() == 403
    expect bea.delete(account_path("bea")).status() == 403
    expect bea.post("/accounts", account_json("abe", "admin")).status() == 400
    expect bea.delete(account_path("ada")).status() == 204
    expect ada.get("/audits").status() == 401 and try_login("ada").status() == 401
    expect bea.get(audit).text_at("freeze.by") == "ada"
    expect bea.get("{audit}/sample").text_at("seed_entered_by") == "ada"

    power_loss()
    for name in ["ada", "ADA"] {
      restart_with_admin(name)
      expect try_login(name).status() == 401 and try_login("bea").text_at("role") == "admin"
      expect ada.get("/audits").status() == 401
      expect bea.get("/accounts").int_at("accounts.size") == 1
    }

    restart_with_admin("cy")
    expect bea.delete(account_path("cy")).status() == 403
    expect county.log_in("cy").delete(account_path("bea")).status() == 204
  })
}

test "an admin removes just the earlier ones, whichever name the server last started with" {
  set_time_limit(120s)
  names: List<Text> = ["ada", "zoe", "bea"]
  (caller, target) = (each(0..3), each(0..3))
  with_server(() => {
    for name in ["zoe", "bea", "ada", "zoe"] { restart_with_admin(name) }
    reply = county.log_in(names[caller]).delete(account_path(names[target]))
    expect reply.status() == if target < caller { 204 } else { 403 }
    expect try_login(names[target]).status() == if target < caller { 401 } else { 200 }
  })
}

test "a new admin is still the newest after earlier ones have been removed" {
  with_server(() => {
    for name in ["bea", "cy"] { restart_with_admin(name) }
    cy = county.log_in("cy")
    for name in ["ada", "bea"] { expect cy.delete(account_path(name)).status() == 204 }
    restart_with_admin("di")
    expect cy.delete(account_path("di")).status() == 403
    expect county.log_in("di").delete(account_path("cy")).status() == 204
  })
}

test "the settings don't make an admin of an account that's there already" {
  with_server(() => {
    sue = hire("sue", "supervisor")
    restart_with_admin("sue")
    expect try_login("sue").text_at("role") == "supervisor"
    expect sue.delete(account_path("ada")).status() == 403
  })
}

fn restart_warns(name: Str, in_capitals: Bool = false) -> Bool {
  since = checkpoint()
  restart_with_admin(name, in_capitals)
  since.was_logged("no working admin has the admin's name")
}

test "a restart warns of a removed admin's name or a clerk's, and not of a working admin's" {
  with_server(() => {
    for name in ["ada", "bea", "ada"] { expect not restart_warns(name) }
    expect admin().delete(account_path("bea")).status() == 403
    _ = hire("cleo", "clerk")
    expect county.log_in("bea").delete(account_path("ada")).status() == 204
    expect restart_warns("ada") and try_login("ada").status() == 401
    expect restart_warns("cleo") and try_login("cleo").text_at("role") == "clerk"
  })
}

type Person = ada | bea | cy
type Step = restart(in_capitals: Bool) | hire(Role) | remove

fn is_working_admin(person: Person) -> Bool {
  login = try_login(person.name)
  login.status() == 200 and login.text_at("role") == "admin"
}

test "whoever has come and gone, a start warns just when its name can't log in as an admin" (
  steps: [(Person, Step); 6],
) {
  set_time_limit(120s)
  with_server(() => {
    var newest = admin()
    var admins: List<Person> = [:ada]
    for (person, step) in steps {
      match step {
        :restart(in_capitals) => {
          warns = restart_warns(person.name, in_capitals)
          expect warns == not is_working_admin(person)
          if not warns and not admins.has(person) {
            admins.push(person)
            newest = county.log_in(person.name)
          }
        }

        // These two may be refused, as when the name is taken or is the newest admin's.
        :hire(role) => _ = newest.post("/accounts", account_json(person.name, role.name))
        :remove => if try_login(person.name).status() == 200 {
          _ = newest.delete(account_path(person.name))
        }
      }
    }
  })
}

test "when admins remove each other at once, the newest stays, and a refused seed isn't saved" {
  with_server(() => {
    ada = admin()
    audit = new_audit(ada)
    add_batch(ada, audit, "P1", 10)
    expect freeze(ada, audit).status() == 200
    restart_with_admin("bea")
    (bea, adas, beas) = (county.log_in("bea"), account_path("ada"), account_path("bea"))
    statuses = simulate(only: [], () => tasks.map_index(3, i => match i {
      0 => bea.delete(adas).status()
      1 => ada.delete(beas).status()
      else => put_seed(ada, audit, "123").status()
    }))

    // Ada gets 401 once she has been removed.
    expect statuses[0] == 204 and statuses[1] is 401 | 403 and statuses[2] is 200 | 401
    expect bea.get("/accounts").int_at("accounts.size") == 1
    expect bea.get("{audit}/sample").status() == if statuses[2] == 200 { 200 } else { 409 }
  })
}

import server/scenarios { anonymous }
import ./county { account_json, admin, hire, with_server }

with scenarios

test "only the admin manages accounts" {
  with_server(() => {
    sue = hire("sue", "supervisor")
    expect admin().get("/accounts").text_at("accounts.1.role") == "supervisor"
    expect sue.get("/accounts").status() == 403
    expect sue.post("/accounts", account_json("cal", "clerk")).status() == 403
    expect anonymous().post("/accounts", account_json("cal", "clerk")).status() == 401
    expect admin().post("/accounts", account_json("sue", "clerk")).status() == 409
    expect admin().post("/accounts", account_json("abe", "admin")).status() == 400
  })
}

test "a removed account stops working at once, and the admin's can't be removed" {
  with_server(() => {
    (ada, sue) = (admin(), hire("sue", "supervisor"))
    accounts = ada.get("/accounts")
    expect sue.post("/audits", `{"name":"May"}`).status() == 201
    expect ada.delete("/accounts/{accounts.text_at("accounts.1.id")}").status() == 204
    expect sue.post("/audits", `{"name":"June"}`).status() == 401
    expect ada.delete("/accounts/{accounts.text_at("accounts.0.id")}").status() == 403
  })
}

test "a member replaces the password that the admin chose" {
  with_server(() => {
    cal = hire("cal", "clerk")
    change = `{"password":"cal password","new_password":"only cal knows"}`
    expect cal.put("/password", change).status() == 200
    expect anonymous().post("/login", "name=cal&password=cal+password", :form).status() == 401
    login = anonymous().post("/login", "name=cal&password=only+cal+knows", :form)
    expect login.text_at("role") == "clerk"
  })
}

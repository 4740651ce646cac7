import server/scenarios { anonymous, as_user, kill, start }
import ./clients { sign_up, with_server }

with scenarios

test "logging out ends one token for good, and leaves the member's other" {
  with_server(() => {
    first = sign_up("ann")
    login = anonymous().post("/login", "name=ann&password=ann+password", :form)
    second = as_user("ann").with_login(login)
    expect anonymous().post("/login", "name=ann&password=wrong+password", :form).status() == 401

    expect first.post("/logout", "").status() == 204
    expect first.get("/films").status() == 401 and second.get("/films").status() == 200
    kill()
    start([])
    expect first.get("/films").status() == 401 and second.get("/films").status() == 200
  })
}

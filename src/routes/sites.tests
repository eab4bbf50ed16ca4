import server/scenarios { anonymous, kill, start }
import ../scenes { add_site, log_in, with_server }

with scenarios

test "a site needs a login, and a name that no other site has" {
  with_server(() => {
    expect anonymous().post("/sites", `{"name":"Depot"}`).status() == 401
    office = log_in("admin")
    _ = add_site(office, "Depot")

    kill()
    start([])
    expect office.post("/sites", `{"name":" DEPOT"}`).text_at("error") == "name_taken"
    expect office.post("/sites", `{"name":" "}`).status() == 400
  })
}

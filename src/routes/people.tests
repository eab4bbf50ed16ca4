import server/scenarios { TestClient, start }
import ../scenes { add_person, add_site, log_in, new_person, try_login, with_server }

with scenarios

test "a manager sees only their own sites, and an auditor sees them all" {
  with_server(() => {
    office = log_in("admin")
    (depot, lab) = (add_site(office, "Depot"), add_site(office, "Lab"))
    (ann, ida) =
      (new_person(office, "ann", "manager", [depot]), new_person(office, "ida", "auditor"))
    expect ann.get("/sites").json_at("sites") == "[\{\"id\":\"{depot}\",\"name\":\"Depot\"}]"
    expect ann.get("/sites/{depot}").status() == 200 and ann.get("/sites/{lab}").status() == 404
    expect ida.get("/sites").int_at("sites.size") == 2
    for outsider in [ann, ida] {
      expect outsider.put("/sites/{depot}", `{"name":"Mine"}`).status() == 403
      expect outsider.get("/people").status() == 403
    }

    expect office.get("/people").text_at("people.1.sites.0") == depot
  })
}

test "a change of role applies to a session that's already open" {
  with_server(() => {
    office = log_in("admin")
    depot = add_site(office, "Depot")
    id = add_person(office, "ann", "office")
    ann = log_in("ann")
    _ = add_site(ann, "Lab")

    expect office.put("/people/{id}", `{"role":"manager","disabled":false}`).status() == 200
    expect ann.get("/sites/{depot}").status() == 404
    expect ann.post("/sites", `{"name":"Yard"}`).status() == 403

    expect office.put("/people/{id}", `{"role":"auditor","disabled":true}`).status() == 200
    expect ann.get("/sites").status() == 401 and try_login("ann", "ann password").status() == 403

    expect office.put("/people/{id}", `{"role":"auditor","disabled":false}`).status() == 200
    expect log_in("ann").get("/sites/{depot}").status() == 200
  })
}

test "leaving out `disabled` doesn't let someone back in" {
  with_server(() => {
    office = log_in("admin")
    id = add_person(office, "ida", "auditor")
    expect office.put("/people/{id}", `{"role":"auditor","disabled":true}`).status() == 200

    refused = office.put("/people/{id}", `{"role":"auditor"}`)
    expect refused.status() == 400 and refused.text_at("field") == "disabled"
    expect try_login("ida", "ida password").status() == 403
  })
}

test "the office can't take over a first account, or give a role that makes no sense" {
  with_server(() => {
    admin = log_in("admin")
    (depot, first) = (add_site(admin, "Depot"), admin.get("/people").text_at("people.0.id"))
    ann = new_person(admin, "ann", "office")
    expect ann.put("/people/{first}", `{"role":"auditor","disabled":true}`).status() == 403
    expect ann.put("/people/{first}/password", `{"password":"now it is mine"}`).status() == 403

    id = add_person(ann, "bo", "manager")
    for (role, site) in [("manager", "nowhere"), ("auditor", depot[..])] {
      body = "\{\"role\":\"{role}\",\"sites\":[\"{site}\"],\"disabled\":false}"
      expect ann.put("/people/{id}", body).text_at("error") == "bad_sites"
    }
  })
}

test "only a first account creates an office account, or raises someone to the office" {
  with_server(() => {
    admin = log_in("admin")
    oz = new_person(admin, "oz", "office")
    spare = `{"name":"spare","password":"spare password","role":"office"}`
    expect oz.post("/people", spare).status() == 403
    expect admin.get("/people").int_at("people.size") == 2

    id = add_person(oz, "ida", "auditor")
    everyone = admin.get("/people").body
    expect oz.put("/people/{id}", `{"role":"office","disabled":true}`).status() == 403
    expect admin.get("/people").body == everyone

    expect admin.put("/people/{id}", `{"role":"office","disabled":false}`).status() == 200
    _ = add_site(log_in("ida"), "Depot")
  })
}

test "people change their own passwords, and the office resets a forgotten one" {
  with_server(() => {
    office = log_in("admin")
    id = add_person(office, "ann", "auditor")
    change = `{"password":"ann password","new_password":"only ann knows"}`
    expect log_in("ann").post("/password", change).status() == 200
    expect try_login("ann", "ann password").status() == 401
    expect try_login("ann", "only ann knows").status() == 200

    expect office.put("/people/{id}/password", `{"password":"a fresh start"}`).status() == 204
    expect try_login("ann", "a fresh start").status() == 200
  })
}

// Starts the server again with this ADMIN_NAME, and the password that `log_in` sends.
fn start_as(name: Str) {
  start(["ADMIN_NAME={name}", "ADMIN_PASSWORD={name} password"])
}

// What can be done to someone else's account, and the status if it's allowed.
table Power      | suffix: Str | body: Str                             | status: Int {
  disable        | ""          | `{"role":"office","disabled":true}`   | 200
  demote         | ""          | `{"role":"auditor","disabled":false}` | 200
  keep_in_office | ""          | `{"role":"office","disabled":false}`  | 200
  reset          | "/password" | `{"password":"a fresh start"}`        | 204
}

fn use_power(client: TestClient, power: Power, id: Str) -> scenarios.Reply {
  client.put("/people/{id}{power.suffix}", power.body)
}

fn add_to_office(client: TestClient, name: Str) -> Int {
  person = json.object().put("name", name).put("password", "{name} password")
  client.post("/people", person.put("role", "office").finish()).status()
}

test "a new first account locks out the one whose owner has left" {
  with_server(() => {
    admin = log_in("admin")
    start_as("second")
    second = log_in("second")
    ids = [0, 1].map(at => second.get("/people").text_at("people.{at}.id"))
    for power in Power.all {
      refused = use_power(admin, power, ids[1])
      expect refused.status() == 403 and refused.text_at("error") == "outranked"
    }

    expect add_to_office(admin, "oz") == 201

    expect use_power(second, :reset, ids[0]).status() == 204
    expect admin.get("/sites").status() == 401
    expect try_login("admin", "admin password").status() == 401
    expect use_power(second, :disable, ids[0]).status() == 200

    start_as("admin")
    expect try_login("admin", "admin password").status() == 401
    expect try_login("admin", "a fresh start").status() == 403
    expect use_power(second, :keep_in_office, ids[0]).status() == 200
    back = scenarios.as_user("admin").with_login(try_login("admin", "a fresh start"))
    expect back.get("/people").status() == 200 and add_to_office(back, "spare") == 403
  })
}

test "a first account is in the power of just the later ones, and is only one until it's given a role" {
  with_server(() => {
    _ = add_person(log_in("admin"), "oz", "office")

    // A name that was used before neither adds an account nor moves one up.
    for name in ["second", "admin", "third", "second"] { start_as(name) }

    // Oz isn't a first account, so comes below them all.
    names = ["oz", "admin", "second", "third"]
    (by, on, power) = (each(0..4), each(1..4), each(Power.all))
    id = try_login(names[on], "{names[on]} password").text_at("id")
    expect use_power(log_in(names[by]), power, id).status()
      == if by > on { power.status } else { 403 }

    start_as(names[on])
    password = if by > on and power is :reset { "a fresh start" } else { "{names[on]} password" }
    login = try_login(names[on], password)
    if by > on and power is :disable {
      expect login.status() == 403
    } else {
      is_first = by <= on or power is :reset
      client = scenarios.as_user(names[on]).with_login(login)
      expect add_to_office(client, "spare") == if is_first { 201 } else { 403 }
    }
  })
}

test "a start warns of its ADMIN_NAME only once that's no longer a first account" {
  with_server(() => {
    since = scenarios.checkpoint()
    for name in ["admin", "second", "admin", "second"] { start_as(name) }
    expect not since.was_logged("no working admin")

    second = log_in("second")
    expect use_power(second, :keep_in_office, second.get("/people").text_at("people.0.id")).status()
      == 200
    start_as("admin")
    expect since.was_logged("no working admin")
  })
}

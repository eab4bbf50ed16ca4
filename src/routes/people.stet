// The routes by which the office makes accounts and gives them roles.
import error
import json { Json }
import server/http { Created, Reply, Request, Response, Staff }
import server/members
import server/saved_state { Tx }
import server/verbs { Verbs }
import ../roles { first_account_rank, office_rank }
import ../state { database, State }

pub fn add_routes(edit router: http.Router<Text>) {
  router.read("GET /people", list)
  router.write("PUT /people/:id", update)

  // These hash a password, so they get a longer time limit.
  router.with(members.slow, group => {
    group.write("POST /people", create)
    group.write("PUT /people/:id/password", reset_password)
  })
}

// Adds the first account that the settings name, unless that name has been used.
pub fn add_first_account() {
  everyone = database.members()

  // The library warns if a name that's in use has less than this rank.
  rank = if Env.get("ADMIN_NAME") is some(name) and everyone.by_name(name) is not none {
    first_account_rank
  } else {
    roles.next_first_account_rank(everyone.list().items.map(member => member.role))
  }

  members.add_admin_from_env("ADMIN_NAME", "ADMIN_PASSWORD", database, role: rank)
}

type RoleName = office | auditor | manager

data PersonView is Json { id: Text, name: Text, role: RoleName, sites: List<Text>, disabled: Bool }
data PersonList is Json { people: List<PersonView> }

fn view_of(state: State, member: members.Member) -> PersonView {
  (role, sites): (RoleName, List<Text>) = match state.role_of(member.id, member.role) {
    :office => (:office, [])
    :auditor => (:auditor, [])
    :manager(managed) => (:manager, managed)
  }

  PersonView { id: member.id, name: member.name, role, sites, disabled: member.disabled }
}

fn list(_: Staff<Text>, request: Request) -> PersonList {
  everyone = database.members().list().items
  database.read(request, state => PersonList {
    people: everyone.map(member => view_of(state, member)),
  })
}

data NewPerson is Json { name: Text, password: Text, role: RoleName, sites: List<Text> = [] }

fn create(caller: Staff<Text>, request: Request, new: NewPerson) -> Response {
  check_may_give(caller, new.role)
  password = members.hash_password(new.password, database)
  database.write(request, caller, (state, tx) => {
    id = members.add_account(edit tx, new.name, password, database).id
    assign(edit state, edit tx, caller, id, new.role, new.sites)
    Created(view_of(state, error.found(tx.members.get(id)))).respond()
  })
}

// `disabled` has no default, so that leaving it out can't let someone back in.
data Assignment is Json { role: RoleName, sites: List<Text> = [], disabled: Bool }

fn update(caller: Staff<Text>, request: Request, id: Str, wanted: Assignment) -> Response {
  check_may_give(caller, wanted.role)
  database.write(request, caller, (state, tx) => {
    if wanted.disabled {
      members.disable(edit tx, id, members.as_staff(caller), database)
    } else {
      members.enable(edit tx, id, members.as_staff(caller), database)
    }

    assign(edit state, edit tx, caller, id, wanted.role, wanted.sites)
    tx.withhold_stored_responses(id)  // They may show a site that this person has just lost.
    http.json_of(200, view_of(state, error.found(tx.members.get(id))))
  })
}

// Otherwise anyone in the office could make an office account that outlasts their own.
fn check_may_give(caller: Staff<Text>, role: RoleName) {
  if role is :office and caller.role < first_account_rank { fail error.forbidden() }
}

fn assign(
  edit state: State,
  edit tx: Tx,
  caller: Staff<Text>,
  id: Str,
  role: RoleName,
  sites: [Text],
) {
  error.check(role is :manager or sites.is_empty(), "only a manager has sites", code: "bad_sites")
  error.check(sites.all(site => state.sites.has(site)), "there's no such site", code: "bad_sites")
  rank = if role is :office { office_rank } else { 0 }
  members.set_role(edit tx, id, rank, members.as_staff(caller), database)
  match role {
    :office => state.grants.remove(id)
    :auditor => state.grants.put(id, :auditor)
    :manager => state.grants.put(id, :manager(sites))
  }
}

data NewPassword is Json { password: Text }

fn reset_password(caller: Staff<Text>, request: Request, id: Str, new: NewPassword) -> Response {
  password = members.hash_password(new.password, database)
  database.write(request, caller, (_, tx) => {
    members.set_password(edit tx, id, password, members.as_staff(caller), database)
    http.empty(204)
  })
}

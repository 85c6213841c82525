// The routes that give people a role on a farm, and take it away.
import error
import json { Json }
import server/http { Request, Response, SignedIn }
import server/verbs { Verbs }
import /src/access { is_no_farm }
import /src/state { database, Role }
import ./inputs

pub fn add_routes(edit router: http.Router<Text>) {
  router.read("GET /farms/:farm/people", list)
  router.write("POST /farms/:farm/people", set_role)
  router.write("DELETE /farms/:farm/people/:person", remove)
}

data Person is Json { id: Text, name: Text, role: Role }
data People is Json { people: List<Person> }

fn list(caller: SignedIn<Text>, request: Request, farm: Str) -> People {
  roles = database.read(request, state => {
    claim if state.role(farm, caller.id) is none { fails error.Error(e) and is_no_farm(e) }

    _ = access.viewer_for(state, caller, farm)
    state.roles.all().under(farm).to_list()
  })

  members = database.members()
  people = roles.map((((_, id), role)) => {
    member = members.get(id) else panic("accounts are never removed")
    Person { id, name: member.name, role }
  })

  People { people }
}

data NewRole is Json { name: Text, role: Role }

// Adds someone who has an account, or changes their role.
fn set_role(caller: SignedIn<Text>, request: Request, farm: Str, new: NewRole) -> Response {
  database.write(request, caller, (state, tx) => {
    _ = access.officer_for(state, tx, farm)
    member = tx.members.by_name(new.name)
      else fail error.bad_request("nobody has that name", code: "unknown_name")
    state.roles.put((farm, member.id), new.role)
    http.json_of(200, Person { id: member.id, name: member.name, role: new.role })
  })
}

fn remove(
  caller: SignedIn<Text>,
  request: Request,
  farm: Str,
  person: Str,
  body: http.Body,
) -> Response {
  inputs.check_no_parameters(request, body)
  database.write(request, caller, (state, tx) => {
    _ = access.officer_for(state, tx, farm)
    _ = error.found(state.role(farm, person))
    state.roles.remove((farm, person))
    tx.withhold_stored_responses(person)
    http.empty(204)
  })
}

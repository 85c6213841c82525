// The routes for farms. A farm is a stretch of shore whose plots share one tide table.
import json { Json }
import server/http { Created, Reply, Request, Response, SignedIn }
import server/private_rows { Private }
import server/verbs { Verbs }
import /src/access
import /src/state { database, Farm, Name, Role }
import /src/tides { TideTable }

pub fn add_routes(edit router: http.Router<Text>) {
  router.read("GET /farms", list)
  router.write("POST /farms", create)
}

data FarmReply is Json { id: Text, name: Text, role: Role }

data FarmsReply { farms: List<FarmReply>, next: Text? }
FarmsReply is Json { writes_null = true }

data Page is http.Query { cursor: Text = "" }

fn list(caller: SignedIn<Text>, request: Request, wanted: Page) -> FarmsReply {
  database.read(request, state => {
    roles = state.roles.all_with_key(it => it.member, caller.id)
    page = roles.page(wanted.cursor, 100, ((farm, _), _) => farm)
    farms = page.items.map(id => {
      viewer = access.viewer_for(state, caller, id)
      FarmReply { id, name: viewer.open(state.farms.get(id)).name, role: viewer.role }
    })

    FarmsReply { farms, next: page.next }
  })
}

data NewFarm is Json { name: Name }

fn create(caller: SignedIn<Text>, request: Request, new: NewFarm) -> Response {
  database.write(request, caller, (state, tx) => {
    id = tx.new_id()
    state.farms.insert(id, Private(id, Farm { name: new.name, founder: tx.user_id }))
    state.roles.insert((id, tx.user_id), :officer)
    state.tides.insert(id, Private(id, TideTable.empty()))
    Created(FarmReply { id, name: new.name, role: :officer }).respond()
  })
}

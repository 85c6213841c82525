// Who may do what. A farm's growers and officers read all of it, and only its officers change it.
import error
import server/http
import server/private_rows { Private, Reader }
import server/saved_state { Tx }
import ./state { Role, State }

// Someone who has been let in to one farm.
pub check Viewer { reader: Reader, pub readonly role: Role }

// A stranger gets 404, as if the farm didn't exist.
pub fn viewer_for(state: State, caller: http.SignedIn<Text>, farm: Str) -> Viewer {
  claim succeeds == (state.role(farm, caller.id) is not none)
  claim if succeeds { result.reader.owner == farm }

  role = error.found(state.role(farm, caller.id))
  Viewer { reader: private_rows.read_as(farm), role }
}

// Each route that reads a farm claims that a stranger gets this refusal. It's the same whatever is
// saved, so it gives nothing away.
pub spec fn is_no_farm(refusal: error.Error) -> Bool { identical(refusal, error.not_found()) }

// Begins a change to a farm. A grower gets 403.
pub fn officer_for(state: State, tx: Tx, farm: Str) -> Viewer {
  claim succeeds == (state.role(farm, tx.user_id) == :officer)
  claim if succeeds { result.reader.owner == farm }

  role = error.found(state.role(farm, tx.user_id))
  if role is not :officer {
    fail error.forbidden("only an officer may do this", code: "not_officer")
  }

  Viewer { reader: private_rows.read_as(farm), role }
}

// Looks inside a row. One that's missing, or is another farm's, gets 404.
pub fn Viewer.open<T: Copy + Owned>(self, stored: Private<T>?) -> T {
  claim if succeeds { contents(stored) is some(held) and identical(held, result) }

  row = stored else fail error.not_found()
  row.read(@reader) else fail error.not_found()
}

// What a row holds, for claims. This never runs, so it lets nobody in.
pub spec fn contents<T: Copy + Owned>(stored: Private<T>?) -> T? {
  row = try stored
  row.read(private_rows.read_as(row.owner))
}

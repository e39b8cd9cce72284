// Who may do what. A technician may do anything with their own runs, and nothing with anyone
// else's. Handlers look inside rows only through these functions.

import error
import server/http
import server/private_rows { Private, Reader }
import server/saved_state { Tx }
import ./state { Run, State }

// Who is asking. The field is private, so that handlers can't read a row themselves.
pub check Viewer { reader: Reader }

pub fn viewer_for(caller: http.SignedIn<Text>) -> Viewer {
  claim result.reader.owner == caller.id

  Viewer { reader: private_rows.read_as(caller.id) }
}

// Who a change is for, which a handler can't set. Use this inside a change, so that a proof of the
// rules knows it too.
pub fn writer_for(tx: Tx) -> Viewer {
  claim result.reader.owner == tx.user_id

  Viewer { reader: private_rows.read_as(tx.user_id) }
}

// Whose runs the viewer works with.
pub fn Viewer.owner(self) -> Str { @reader.owner }

// The key of the viewer's run with this name.
pub fn Viewer.key(self, name: Str) -> (Text, Text) { (@owner(), name) }

// Returns none if the run is someone else's.
pub fn read_run(viewer: Viewer, stored: Private<Run>) -> Run? {
  claim if result is not none { stored.owner == viewer.reader.owner }

  stored.read(viewer.reader)
}

pub fn find_run(state: State, viewer: Viewer, name: Str) -> Run? {
  read_run(viewer, try state.runs.get(viewer.key(name)))
}

// Someone else's run gets 404, as if it didn't exist.
pub fn run(state: State, viewer: Viewer, name: Str) -> Run {
  error.found(find_run(state, viewer, name))
}

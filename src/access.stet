// Who may do what. A technician may do anything with their own runs and protocols, and nothing
// with anyone else's. Handlers look inside rows only through these functions.

import error
import server/http
import server/private_rows { Private, Reader }
import server/saved_state { Tx }
import ./protocols { BuiltIn, Protocol }
import ./state { Run, State }

// Who is asking. The field is private, so that handlers can't read a row themselves.
pub check Viewer { reader: Reader }

pub fn viewer_for(caller: http.SignedIn<Text>) -> Viewer {
  claim result.reader.owner == caller.id

  Viewer { reader: private_rows.read_as(caller.id) }
}

// The same, for someone who is signed in at a route that anyone may call.
pub fn public_viewer_for(caller: http.PublicCaller<Text>) -> Viewer {
  claim result.reader.owner == caller.id

  Viewer { reader: private_rows.read_as(caller.id) }
}

// Who a change is for, which a handler can't set. Use this inside a change, so that a proof of the
// rules knows it too.
pub fn writer_for(tx: Tx) -> Viewer {
  claim result.reader.owner == tx.user_id

  Viewer { reader: private_rows.read_as(tx.user_id) }
}

// Whose runs and protocols the viewer works with.
pub fn Viewer.owner(self) -> Str { @reader.owner }

// The key of the viewer's run or protocol with this name.
pub fn Viewer.key(self, name: Str) -> (Text, Text) { (@owner(), name) }

// Returns none if the run is someone else's.
pub fn read_run(viewer: Viewer, stored: Private<Run>) -> Run? {
  claim if result is not none { stored.owner == viewer.reader.owner }

  stored.read(viewer.reader)
}

pub fn find_run(state: State, viewer: Viewer, name: Str) -> Run? {
  read_run(viewer, try state.runs.get(viewer.key(name)))
}

// Someone else's run gets 404, as if it didn't exist.
pub fn run(state: State, viewer: Viewer, name: Str) -> Run {
  error.found(find_run(state, viewer, name))
}

// Returns none if the protocol is someone else's.
pub fn read_protocol(viewer: Viewer, stored: Private<Protocol>) -> Protocol? {
  claim if result is not none { stored.owner == viewer.reader.owner }

  stored.read(viewer.reader)
}

// Finds a built-in protocol, or one of the viewer's own.
pub fn find_protocol(state: State, viewer: Viewer, name: Str) -> Protocol? {
  if BuiltIn.from_name(name) is some(built_in) { return built_in.protocol() }
  read_protocol(viewer, try state.protocols.get(viewer.key(name)))
}

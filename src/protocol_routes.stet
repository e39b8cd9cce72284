// The routes for the built-in protocols and a technician's own.
import error
import json { Json }
import server/http { IfSignedIn, Later, Request, Response, SignedIn }
import server/private_rows { Private }
import server/verbs { Verbs }
import ./access
import ./descriptions { Definition, Description }
import ./names { check_name }
import ./protocols { BuiltIn, Protocol }
import ./refusals
import ./state { database }

pub fn add_routes(edit router: http.Router<Text>) {
  router.with_errors(refusals.explain, group => group.write("PUT /protocols/:name", save))
  router.read("GET /protocols", list)
  router.read("GET /protocols/:name", show)
  router.write("DELETE /protocols/:name", delete)
}

fn save(caller: SignedIn<Text>, request: Request, name: Str, sent: Later<Definition>) -> Response {
  check_name(name)
  refuse_built_in(name)
  protocol = protocol_from(sent.read())
  description = Description(name, protocol)
  database.write(request, caller, (state, tx) => {
    key = access.writer_for(tx).key(name)
    status: u16 = if state.protocols.has(key) { 200 } else { 201 }
    state.protocols.put(key, Private(tx.user_id, protocol))
    http.json_of(status, description)
  })
}

fn refuse_built_in(name: Str) {
  if BuiltIn.from_name(name.lower_ascii()) is not none {
    fail error.conflict("that's the name of a built-in protocol", code: "built_in")
  }
}

fn protocol_from(definition: Definition) -> Protocol {
  definition.protocol() catch problem {
    fail match problem {
      :bad_well(fault, listed) => {
        refusal = error.bad_request(fault.sentence(), code: "bad_request")
        refusals.quoting(refusal, listed.field, fault.message(listed.well))
      }
      :no_sample_well => error.bad_request("the protocol has no sample well")
    }
  }
}

pub data ProtocolList is Json { protocols: List<Description> }

fn list(visitor: IfSignedIn<Text>, request: Request) -> ProtocolList {
  built_in = BuiltIn.all.map(each => Description(each.name, each.protocol()))
  caller = visitor.caller else return ProtocolList { protocols: built_in }
  own = database.read(request, state => {
    viewer = access.public_viewer_for(caller)
    state.protocols.all().under(viewer.owner()).to_list().filter_map((((_, name), stored)) => {
      Description(name, try access.read_protocol(viewer, stored))
    })
  })

  ProtocolList { protocols: built_in + own }
}

fn show(caller: SignedIn<Text>, request: Request, name: Str) -> Description {
  database.read(request, state => {
    Description(name, error.found(access.find_protocol(state, access.viewer_for(caller), name)))
  })
}

// A run has its own copy of its protocol, so this doesn't affect it.
fn delete(caller: SignedIn<Text>, request: Request, name: Str) -> Response {
  refuse_built_in(name)
  database.write(request, caller, (state, tx) => {
    viewer = access.writer_for(tx)
    _ = error.found(access.find_protocol(state, viewer, name))
    state.protocols.remove(viewer.key(name))
    http.empty(204)
  })
}

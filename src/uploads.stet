// Reads an upload's form, and lays out its manifest. Nothing here saves.
import error
import multipart { Form }
import url
import server/http { Body, Request, SignedIn }
import ./access
import ./allotment { PlateLimit }
import ./names { check_name }
import ./plan { Plan }
import ./protocols { Protocol }
import ./refusals
import ./skips { read_skip_wells }
import ./state { database }
import ./unplaced_format
import ./wells { Well }

const max_bytes = 4 << 20

// Any unplaced list can be a manifest. With its quotes and marks, a row may take 830 bytes.
pub const max_list_bytes = 16 << 20

// An upload has this one file, and these text fields. Anything else is refused.
const manifest_field = "manifest"
type TextField = protocol | skip_wells | max_plates

// A browser sends a blank input as an empty field, so that means the same as a missing one.
fn text_in(form: Form, field: TextField) -> Str { form.fields.get(field.name) else "" }

pub data Upload { manifest: [u8], protocol_name: Str, plan: Plan }

// Fails with the reply that refuses the upload, if anything is wrong with it or its run's name.
pub fn read_upload(
  caller: SignedIn<Text>,
  request: Request,
  run_name: Str,
  body: Body,
  form: Form,
) -> Upload {
  check_size(body, form)
  check_name(run_name)
  file = error.check_field(manifest_field, form.file(manifest_field), "is needed, as a file")
  protocol_name = text_in(form, :protocol)
  protocol = chosen_protocol(caller, request, protocol_name)
  skip_wells = chosen_skip_wells(text_in(form, :skip_wells), protocol)
  max_plates = chosen_plate_limit(text_in(form, :max_plates))
  refuse_other_inputs(request, form)
  plan = request.compute(() => plan_for(file.content, protocol, skip_wells, max_plates))
  Upload { manifest: file.content, protocol_name, plan }
}

// The route itself refuses a body that's over `max_list_bytes`.
fn check_size(body: Body, form: Form) {
  is_list =
    form.file(manifest_field) is some(file) and unplaced_format.starts_with_header(file.content)
  if body.bytes.size > max_bytes and not is_list {
    fail error.new(413, "the request is too large", code: "too_large")
  }
}

// An upload reads its protocol just once, so replacing or deleting that meanwhile can't affect it.
fn chosen_protocol(caller: SignedIn<Text>, request: Request, name: Str) -> Protocol {
  protocol =
    database.read(request, state => access.find_protocol(state, access.viewer_for(caller), name))
  error.check_field(TextField.protocol.name, protocol, "must be one that GET /protocols lists")
}

fn chosen_skip_wells(typed: Str, protocol: Protocol) -> List<Well> {
  read_skip_wells(typed, protocol) catch problem {
    refusal = error.bad_request("isn't a list of wells that can be skipped", code: "bad_request")
    fail refusals.quoting(refusal, TextField.skip_wells.name, problem.message())
  }
}

fn chosen_plate_limit(typed: Str) -> PlateLimit? {
  if typed.trim().is_empty() { return none }

  limit = if typed.trim().to_int() is some(number) { PlateLimit.of(number) } else { none }
  error.check_field(TextField.max_plates.name, limit, "must be a whole number, at least 1")
}

// An input that's ignored could be a limit or a second manifest. A known one that's sent twice is
// refused by `form.file` or `form.fields.get`.
fn refuse_other_inputs(request: Request, form: Form) {
  (_, query) = request.target().cut('?')
  if url.parse_query(query else "").first() is some(parameter) {
    fail bad_input(parameter.name, "can't be sent in the address")
  }

  for (name, _) in form.fields.all {
    if TextField.from_name(name) is none {
      fail bad_input(name, "isn't a text field that an upload takes")
    }
  }

  for file in form.files {
    name = file.header.field_name
    if name != manifest_field { fail bad_input(name, "isn't a file that an upload takes") }
  }
}

fn bad_input(name: Str, reason: error.Sentence) -> error.Error {
  error.with_field(error.bad_request(reason), name)
}

fn plan_for(file: [u8], protocol: Protocol, skip_wells: [Well], max_plates: PlateLimit?) -> Plan {
  Plan(file, protocol, skip_wells, max_plates) catch problem {
    refusal = error.bad_request(problem.sentence(), code: "bad_manifest")
    fail refusals.quoting(refusal, manifest_field, problem.message())
  }
}

// The routes for a technician's runs.
import error
import json { Json }
import multipart
import streams
import server/attachments
import server/http { Request, Response, SignedIn }
import server/private_rows { Private }
import server/rules
import server/sheets
import server/verbs { Verbs }
import ./access
import ./allotment { PlateLimit }
import ./descriptions { Description }
import ./downloads
import ./plan { Plan }
import ./refusals
import ./seating { capacity_of }
import ./state { database, Run }
import ./uploads { Upload }
import ./wells { Well, well_name }

// With one sample and 95 long labels on each of 20,000 plates, a plate map is about 170 MB, and it
// takes a few times that to write.
const plate_map_memory = 1 << 30

pub fn add_routes(edit router: http.Router<Text>) {
  router.with(http.Options { max_body: uploads.max_list_bytes }, group => {
    group.with_errors(refusals.explain, inner => inner.write("PUT /runs/:name", create))
  })

  router.read("GET /runs", list)
  router.read("GET /runs/:name", show)
  router.read("GET /runs/:name/protocol", show_protocol)
  router.write("DELETE /runs/:name", delete)
  router.stream("GET /runs/:name/manifest.csv", send_manifest)
  router.with(http.Options { memory: plate_map_memory }, group => {
    group.read("GET /runs/:name/plate-map.csv", send_plate_map)
  })

  router.read("GET /runs/:name/unplaced.csv", send_unplaced)
}

data RunResponse {
  name: Text,
  created_at: Moment,
  manifest_sha256: Text,
  protocol: Text,
  skip_wells: List<Text>,
  samples_per_plate: Int,
  max_of_one_group: Int,
  max_plates: Int?,
  samples: Int,
  plates: Int,
  unplaced: Int,
}

RunResponse is Json { writes_null = true }

fn describe(name: Str, run: Run) -> RunResponse {
  capacity = capacity_of(run.protocol.skipping(run.skip_wells))
  RunResponse {
    name,
    created_at: run.created_at,
    manifest_sha256: run.manifest.sha256,
    protocol: run.protocol_name,
    skip_wells: run.skip_wells.map(well => well_name(well)),
    samples_per_plate: capacity.samples,
    max_of_one_group: capacity.of_one_group,
    max_plates: run.max_plates,
    samples: run.sample_count,
    plates: run.layout.plates.size,
    unplaced: run.layout.unplaced.size,
  }
}

fn create(
  caller: SignedIn<Text>,
  request: Request,
  name: Str,
  body: http.Body,
  form: multipart.Form,
) -> Response {
  upload = uploads.read_upload(caller, request, name, body, form)
  save(caller, name, upload) catch failure { fail with_quota_explained(failure) }
}

// The technician names the run, so an upload that's sent again finds the first one's run, and
// doesn't save a second.
fn save(caller: SignedIn<Text>, name: Str, upload: Upload) -> Response {
  var sent: Size = 0
  attachments.create(
    rules.caller(caller),
    caller.id,
    database.upload_folder(),
    upload.manifest.size,
    () => streams.next_from(upload.manifest, edit sent),
    database,
    (state, tx, file) => {
      viewer = access.writer_for(tx)
      run = run_from(upload.plan, upload.protocol_name, file, tx.now)
      if access.find_run(state, viewer, name) is some(saved) {
        if not is_same_upload(saved, run) {
          fail error.conflict("you have a different run with that name", code: "name_taken")
        }

        return http.json_of(200, describe(name, saved))
      }

      response = http.json_of(201, describe(name, run))
      state.runs.insert(viewer.key(name), Private(tx.user_id, run))
      response
    },
  )
}

// The library keeps the quota for manifests, and its own refusal is a bare 403.
fn with_quota_explained(take failure: error.Error) -> error.Error {
  if failure.server_kind() is not :over_quota { return failure }
  error.conflict("Your manifests take too much space. Delete some runs first.")
}

// The claims are what the proof of `State.rules` needs to know of a new run.
fn run_from(plan: Plan, protocol_name: Str, file: attachments.File, now: Moment) -> Run {
  claim result.layout.follows(result.protocol) and result.layout.is_within(result.max_plates)
  claim result.layout.leaves_empty(result.skip_wells, result.protocol)
  claim result.layout.accounts_for(result.sample_count)

  Run {
    created_at: now,
    manifest: file,
    protocol_name,
    protocol: Frozen.of(plan.protocol),
    skip_wells: plan.skip_wells,
    max_plates: plan.max_plates,
    sample_count: plan.sample_count,
    layout: plan.layout,
  }
}

fn is_same_upload(a: Run, b: Run) -> Bool {
  a.manifest.sha256 == b.manifest.sha256
    and a.protocol_name == b.protocol_name
    and a.protocol == b.protocol
    and a.skip_wells == b.skip_wells
    and a.max_plates == b.max_plates
}

type PageSize = Int where 1 <= it <= 200
data Wanted is http.Query { from: Text = "", limit: PageSize = 50 }

data RunPage { runs: List<RunResponse>, next: Text? }
RunPage is Json { writes_null = true }

fn list(caller: SignedIn<Text>, request: Request, wanted: Wanted) -> RunPage {
  database.read(request, state => {
    viewer = access.viewer_for(caller)
    rows = state.runs.all().under(viewer.owner())
    page = rows.page(wanted.from, wanted.limit, ((_, name), stored) => {
      describe(name, try access.read_run(viewer, stored))
    })

    RunPage { runs: page.items, next: page.next }
  })
}

// Returns what `view` makes of the caller's run with this name, or fails with 404.
fn view_run<T: Copy + Owned>(
  caller: SignedIn<Text>,
  request: Request,
  name: Str,
  view: fn(Run) -> T,
) -> T {
  database.read(request, state => view(access.run(state, access.viewer_for(caller), name)))
}

fn show(caller: SignedIn<Text>, request: Request, name: Str) -> RunResponse {
  view_run(caller, request, name, run => describe(name, run))
}

fn show_protocol(caller: SignedIn<Text>, request: Request, name: Str) -> Description {
  view_run(caller, request, name, run => Description(run.protocol_name, run.protocol))
}

fn send_manifest(caller: SignedIn<Text>, edit out: http.Stream, request: Request, name: Str) {
  attachments.send(
    request,
    database.upload_folder(),
    view_run(caller, request, name, run => run.manifest),
    sheets.content_type,
    "{name}-manifest.csv",
    edit out,
  )
}

fn send_plate_map(caller: SignedIn<Text>, request: Request, name: Str) -> Response {
  view_run(caller, request, name, run => {
    sheets.download("{name}-plate-map.csv", downloads.plate_map(run.layout, run.protocol))
  })
}

fn send_unplaced(caller: SignedIn<Text>, request: Request, name: Str) -> Response {
  view_run(caller, request, name, run => {
    sheets.download("{name}-unplaced.csv", downloads.unplaced_list(run.layout.unplaced))
  })
}

// The store frees the manifest's file along with the run.
fn delete(caller: SignedIn<Text>, request: Request, name: Str) -> Response {
  database.write(request, caller, (state, tx) => {
    viewer = access.writer_for(tx)
    _ = access.run(state, viewer, name)  // This fails unless the viewer has such a run.
    state.runs.remove(viewer.key(name))
    http.empty(204)
  })
}

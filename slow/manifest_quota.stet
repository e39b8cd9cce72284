// Fills a technician's 1 GiB of manifests on the built server. The gate doesn't run this, so after
// `stet build`, write:
//
//     export DATA=$(mktemp -d) PROGRAM=tmp/main URL=http://127.0.0.1:8080
//     stet run slow/manifest_quota.stet
import exec
import json { Json }
import multipart
import settings
import web

data Joined is Json { token: Text }
data Refusal is Json { error: Text, message: Text }

fn upload(api: web.Client, number: Int) -> web.Response {
  manifest = "sample_id,group,note\nS{number},a,{"x".repeat(4_190_000)}"
  form = multipart.encode([
    :file("manifest", "m.csv", "text/csv", manifest),
    :field("protocol", "elisa"),
  ])
  put = web.Request { method: "PUT", body: :bytes(form.content_type, form.body) }
  :response(reply) = api.send("/runs/{number}", put) else panic("the server didn't answer")
  reply
}

fn main() {
  url = settings.url("URL") else panic("URL isn't set")
  program = settings.program("PROGRAM") else panic("PROGRAM isn't set")
  options = exec.Start { output: :pipe, error: :inherit, overrides: exec.any_environment() }
  :started(server) = exec.start(program, options) else panic("the server didn't start")
  if Exec.stream(server, :output)?.next() is none { panic("the server didn't start") }

  var api = web.Client { site: web.site(url) }
  token = api.post_json<Joined>("/join", `{"name": "ann", "password": "a long password"}`).token
  api.auth = web.bearer_from_secret(copy token, url)

  for number in 1..=256 {
    if upload(api, number).status != 201 { panic("a manifest within the quota was refused") }
  }

  refused = upload(api, 257)
  if refused.status != 409 { panic("a manifest over the quota didn't get 409") }
  Refusal { error, message } = json.decode<Refusal>(refused.body)
  if error != "conflict" or not message.contains("Delete some runs") {
    panic("the refusal doesn't say what to do")
  }

  _ = api.request("/runs/1", web.Request { method: "DELETE" })
  if upload(api, 257).status != 201 { panic("deleting a run didn't make room") }
  _ = exec.stop(server, :term, 10s)
}

// Tests of the whole server: what survives a fault, and who may send each request. scenes/ has the
// tests of each feature.
import tasks
import server/access_test { Customer }
import server/request_search
import server/scenarios { anonymous, day, wait }
import server/two_worlds
import ./scenes/steps { log_in, pcr, sign_up, two_donors, upload, with_server }

with scenarios

// This runs many times, each with a different fault inside `simulate`: a crash, a power loss, a
// full disk or a failed sync, at each write and sync in turn.
test "whatever fails, an acknowledged run is kept, and an upload can be sent again" {
  set_time_limit(120s)
  with_server(() => {
    ann = sign_up("ann")
    replies = simulate(() => tasks.map_index(2, i => upload(ann, "run-{i}", two_donors)))
    for i, reply in replies {
      retry = upload(ann, "run-{i}", two_donors)
      expect retry.status() is 200 | 201
      if reply.end is :status(201) { expect retry.status() == 200 and retry.body == reply.body }
      expect ann.get("/runs/run-{i}/manifest.csv").body == two_donors
    }

    expect ann.get("/runs").int_at("runs.size") == 2
  })
}

// The next four tests find each route by themselves, but can't make up a form with a file, so
// this sends one.
fn set_up_customer(name: Str) -> Customer {
  (owner, spare) = (sign_up(name), log_in(name))
  kit = `{"blanks":["B1"],"standards":[{"well":"C1","standard":1},{"well":"D1","standard":2}],`
    + pcr[1..].replace("NTC", "{name}-label")
  expect owner.put("/protocols/{name}-kit", kit).status() == 201
  manifest = "sample_id,group\n{name}-sample,{name}-donor\n"
  expect upload(owner, "{name}-run", manifest, "{name}-kit").status() == 201
  Customer { people: [owner], leavers: [(spare, spare.new_request("POST", "/logout", ""))] }
}

test "each route keeps technicians apart" {
  set_time_limit(5m)
  access_test.run(with_server, set_up_customer)
}

test "no sequence of requests breaks a rule" (seed: request_search.Seed) {
  request_search.run(with_server, seed, set_up_customer)
}

// Ann uploads in only one of two worlds, and the others have to be sent the same in both.
test "nobody else can tell that Ann has a run" {
  two_worlds.run(with_server, worlds => {
    (ann, bo) = (set_up_customer("ann").people[0], set_up_customer("bo").people[0])
    _ = worlds.secretly(
      owner: ann,
      outsiders: [bo, anonymous()],
      () => upload(ann, "secret", two_donors),
    )
  })
}

test "nobody else can tell that Ann has a protocol" {
  two_worlds.run(with_server, worlds => {
    (ann, bo) = (set_up_customer("ann").people[0], set_up_customer("bo").people[0])
    _ = worlds.secretly(
      owner: ann,
      outsiders: [bo, anonymous()],
      () => ann.put("/protocols/secret", pcr),
    )
  })
}

test "an old session needs the password to delete the account" {
  with_server(() => {
    ann = sign_up("ann")
    wait(day)
    expect ann.delete("/me").status() == 403
    expect ann.call("DELETE", "/me", `{"password":"ann password"}`).status() == 204
  })
}

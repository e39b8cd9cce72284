// These tests run the real server on a simulated network, disk and clock.
import json
import tasks
import server/access_test { Customer }
import server/request_search
import server/scenarios { anonymous, count_files_containing, day, kill, power_loss, start, wait }
import server/two_worlds
import ./helpers { manifest_of }
import ./manifest { Sample }
import ./protocols { BuiltIn }
import ./scenes/steps { files_of, log_in, one_donor, pcr, sign_up, two_donors, upload, with_server }

with scenarios

test "a run survives a crash, and its name can't be used for another" {
  with_server(() => {
    ann = sign_up("ann")
    first = upload(ann, "monday", two_donors)
    expect first.status() == 201
    plate_map = ann.get("/runs/monday/plate-map.csv").body

    kill()
    start([])
    expect ann.get("/runs/monday/plate-map.csv").body == plate_map
    again = upload(ann, "monday", two_donors)
    expect again.status() == 200 and again.body == first.body
    expect upload(ann, "monday", one_donor).text_at("error") == "name_taken"
    expect upload(ann, "monday", two_donors, "qpcr").text_at("error") == "name_taken"
    expect upload(ann, "monday", two_donors, max_plates: 1).text_at("error") == "name_taken"
    expect upload(sign_up("bo"), "monday", one_donor).status() == 201
  })
}

test "runs are listed by name, a page at a time" {
  with_server(() => {
    ann = sign_up("ann")
    for name in ["c", "a", "b"] { expect upload(ann, name, one_donor).status() == 201 }
    first = ann.get("/runs?limit=2")
    expect first.int_at("runs.size") == 2 and first.json_at("runs.0") == ann.get("/runs/a").body
    last = ann.get("/runs?from={first.text_at("next")}")
    expect last.text_at("runs.0.name") == "c" and last.json_at("next") == "null"
  })
}

test "a deleted run is gone with its manifest, and another run of the same file is kept" {
  with_server(() => {
    ann = sign_up("ann")
    for name in ["a", "b"] { expect upload(ann, name, one_donor).status() == 201 }
    expect ann.delete("/runs/a").status() == 204
    expect ann.delete("/runs/a").status() == 404
    for part in ["", "/manifest.csv", "/plate-map.csv", "/unplaced.csv", "/protocol"] {
      expect ann.get("/runs/a{part}").status() == 404
    }

    wait(day)
    expect ann.get("/runs/b/manifest.csv").body == one_donor
    expect ann.delete("/runs/b").status() == 204
    wait(day)
    expect count_files_containing("donor 9") == 0
  })
}

test "when two uploads want the same name at once, only one gets it" {
  with_server(() => {
    ann = sign_up("ann")
    manifests = [one_donor, two_donors]
    statuses =
      simulate(only: [], () => tasks.map_index(2, i => upload(ann, "a", manifests[i]).status()))
    expect statuses.has(201) and statuses.has(409)

    // The run's manifest and its layout are both the winner's.
    winner = manifests[statuses.find(201) else panic("one got it")]
    expect ann.get("/runs/a/manifest.csv").body == winner
    expect ann.get("/runs/a/plate-map.csv").contains("donor 9") == (winner == one_donor)
  })
}

type Technician = ann | bo
type Name = monday | friday
data Upload { is_large: Bool, protocol: BuiltIn, is_limited: Bool }

type Action =
  | save(Technician, Name, Upload)
  | delete(Technician, Name)
  | leave_and_rejoin(Technician)
  | lose_power
  | wait_a_day

type Actions = List<Action> where it.size <= 12

fn Upload.manifest(self, owner: Technician) -> Text {
  size = if @is_large { 45 } else { 2 }
  manifest_of(List.filled_by(size, at => Sample { id: "{owner}-{at}", group: "g" }))
}

test "each technician's runs stay as they were saved, whatever anyone does next" (
  actions: Actions,
) {
  set_time_limit(120s)
  with_server(() => {
    var clients = Technician.all.map(who => sign_up(who.name))
    var model = Map<(Technician, Name), (Upload, List<Text>)>()
    for action in actions {
      match action {
        :save(who, name, sent) => {
          (client, manifest) = (clients[Int(who)], sent.manifest(who))
          limit = if sent.is_limited { some(1) } else { none }
          status = upload(client, name.name, manifest, sent.protocol.name, limit).status()
          if model.get((who, name)) is some((saved, _)) {
            expect status == if saved == sent { 200 } else { 409 }
          } else {
            files = files_of(client, name.name)
            expect status == 201 and files[0] == manifest
            model[(who, name)] = (sent, files)
          }
        }
        :delete(who, name) => {
          status = clients[Int(who)].delete("/runs/{name}").status()
          expect status == if model.swap_remove((who, name)) is none { 404 } else { 204 }
        }
        :leave_and_rejoin(who) => {
          password = json.object().put("password", "{who} password").finish()
          expect clients[Int(who)].call("DELETE", "/me", password).status() == 204
          expect clients[Int(who)].get("/runs").status() == 401
          model.retain(((owner, _), _) => owner != who)
          clients[Int(who)] = sign_up(who.name)
        }
        :lose_power => {
          power_loss()
          start([])
        }
        :wait_a_day => wait(day)
      }

      for who in Technician.all {
        client = clients[Int(who)]
        expect client.get("/runs").int_at("runs.size") == model.count((key, _) => key.0 == who)
        for name in Name.all {
          match model.get((who, name)) {
            some((_, files)) => expect files_of(client, name.name) == files
            none => expect client.get("/runs/{name}/manifest.csv").status() == 404
          }
        }
      }
    }
  })
}

// This runs many times, each with a different fault inside `simulate`: a crash, a power loss, a
// full disk or a failed sync, at each write and sync in turn.
test "whatever fails, an acknowledged run is kept, and an upload can be sent again" {
  set_time_limit(120s)
  with_server(() => {
    ann = sign_up("ann")
    replies = simulate(() => tasks.map_index(2, i => upload(ann, "run-{i}", two_donors)))
    for i, reply in replies {
      retry = upload(ann, "run-{i}", two_donors)
      expect retry.status() is 200 | 201
      if reply.end is :status(201) { expect retry.status() == 200 and retry.body == reply.body }
      expect ann.get("/runs/run-{i}/manifest.csv").body == two_donors
    }

    expect ann.get("/runs").int_at("runs.size") == 2
  })
}

// The next four tests find each route by themselves, but can't make up a form with a file, so
// this sends one.
fn set_up_customer(name: Str) -> Customer {
  (owner, spare) = (sign_up(name), log_in(name))
  kit = `{"blanks":["B1"],"standards":[{"well":"C1","standard":1},{"well":"D1","standard":2}],`
    + pcr[1..].replace("NTC", "{name}-label")
  expect owner.put("/protocols/{name}-kit", kit).status() == 201
  manifest = "sample_id,group\n{name}-sample,{name}-donor\n"
  expect upload(owner, "{name}-run", manifest, "{name}-kit").status() == 201
  Customer { people: [owner], leavers: [(spare, spare.new_request("POST", "/logout", ""))] }
}

test "each route keeps technicians apart" {
  set_time_limit(5m)
  access_test.run(with_server, set_up_customer)
}

test "no sequence of requests breaks a rule" (seed: request_search.Seed) {
  request_search.run(with_server, seed, set_up_customer)
}

// Ann uploads in only one of two worlds, and the others have to be sent the same in both.
test "nobody else can tell that Ann has a run" {
  two_worlds.run(with_server, worlds => {
    (ann, bo) = (set_up_customer("ann").people[0], set_up_customer("bo").people[0])
    _ = worlds.secretly(
      owner: ann,
      outsiders: [bo, anonymous()],
      () => upload(ann, "secret", two_donors),
    )
  })
}

test "nobody else can tell that Ann has a protocol" {
  two_worlds.run(with_server, worlds => {
    (ann, bo) = (set_up_customer("ann").people[0], set_up_customer("bo").people[0])
    _ = worlds.secretly(
      owner: ann,
      outsiders: [bo, anonymous()],
      () => ann.put("/protocols/secret", pcr),
    )
  })
}

test "an old session needs the password to delete the account" {
  with_server(() => {
    ann = sign_up("ann")
    wait(day)
    expect ann.delete("/me").status() == 403
    expect ann.call("DELETE", "/me", `{"password":"ann password"}`).status() == 204
  })
}

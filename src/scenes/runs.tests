// Keeping, listing and deleting runs, and sending one again.
import json
import tasks
import server/scenarios { count_files_containing, day, kill, power_loss, start, wait }
import ../helpers { manifest_of }
import ../manifest { Sample }
import ../protocols { BuiltIn }
import ./steps { files_of, one_donor, sign_up, two_donors, upload, with_server }

with scenarios

test "a run survives a crash, and its name can't be used for another" {
  with_server(() => {
    ann = sign_up("ann")
    first = upload(ann, "monday", two_donors)
    expect first.status() == 201
    plate_map = ann.get("/runs/monday/plate-map.csv").body

    kill()
    start([])
    expect ann.get("/runs/monday/plate-map.csv").body == plate_map
    again = upload(ann, "monday", two_donors)
    expect again.status() == 200 and again.body == first.body
    expect upload(ann, "monday", one_donor).text_at("error") == "name_taken"
    expect upload(ann, "monday", two_donors, "qpcr").text_at("error") == "name_taken"
    expect upload(ann, "monday", two_donors, max_plates: 1).text_at("error") == "name_taken"
    expect upload(sign_up("bo"), "monday", one_donor).status() == 201
  })
}

test "when two uploads want the same name at once, only one gets it" {
  with_server(() => {
    ann = sign_up("ann")
    manifests = [one_donor, two_donors]
    statuses =
      simulate(only: [], () => tasks.map_index(2, i => upload(ann, "a", manifests[i]).status()))
    expect statuses.has(201) and statuses.has(409)

    // The run's manifest and its layout are both the winner's.
    winner = manifests[statuses.find(201) else panic("one got it")]
    expect ann.get("/runs/a/manifest.csv").body == winner
    expect ann.get("/runs/a/plate-map.csv").contains("donor 9") == (winner == one_donor)
  })
}

test "runs are listed by name, a page at a time" {
  with_server(() => {
    ann = sign_up("ann")
    for name in ["c", "a", "b"] { expect upload(ann, name, one_donor).status() == 201 }
    first = ann.get("/runs?limit=2")
    expect first.int_at("runs.size") == 2 and first.json_at("runs.0") == ann.get("/runs/a").body
    last = ann.get("/runs?from={first.text_at("next")}")
    expect last.text_at("runs.0.name") == "c" and last.json_at("next") == "null"
  })
}

test "a page has 50 runs, unless its limit asks for 1 to 200" {
  set_time_limit(120s)
  with_server(() => {
    ann = sign_up("ann")
    for at in 0..=50 {
      expect upload(ann, "r{at.zero_pad(2)}", one_donor).status() == 201
    }

    first = ann.get("/runs")
    expect first.int_at("runs.size") == 50 and first.text_at("runs.49.name") == "r49"
    expect ann.get("/runs?from={first.text_at("next")}").text_at("runs.0.name") == "r50"

    whole = ann.get("/runs?limit=200")
    expect whole.int_at("runs.size") == 51 and whole.json_at("next") == "null"
    for limit in [0, 201] {
      refused = ann.get("/runs?limit={limit}")
      expect refused.status() == 400 and refused.text_at("error") == "bad_request"
      expect refused.text_at("field") == "limit"
    }
  })
}

test "a deleted run is gone with its manifest, and another run of the same file is kept" {
  with_server(() => {
    ann = sign_up("ann")
    for name in ["a", "b"] { expect upload(ann, name, one_donor).status() == 201 }
    expect ann.delete("/runs/a").status() == 204
    expect ann.delete("/runs/a").status() == 404
    for part in ["", "/manifest.csv", "/plate-map.csv", "/unplaced.csv", "/protocol"] {
      expect ann.get("/runs/a{part}").status() == 404
    }

    wait(day)
    expect ann.get("/runs/b/manifest.csv").body == one_donor
    expect ann.delete("/runs/b").status() == 204
    wait(day)
    expect count_files_containing("donor 9") == 0
  })
}

type Technician = ann | bo
type Name = monday | friday
data Upload { is_large: Bool, protocol: BuiltIn, is_limited: Bool }

type Action =
  | save(Technician, Name, Upload)
  | delete(Technician, Name)
  | leave_and_rejoin(Technician)
  | lose_power
  | wait_a_day

type Actions = List<Action> where it.size <= 12

fn Upload.manifest(self, owner: Technician) -> Text {
  size = if @is_large { 45 } else { 2 }
  manifest_of(List.filled_by(size, at => Sample { id: "{owner}-{at}", group: "g" }))
}

test "each technician's runs stay as they were saved, whatever anyone does next" (
  actions: Actions,
) {
  set_time_limit(120s)
  with_server(() => {
    var clients = Technician.all.map(who => sign_up(who.name))
    var model = Map<(Technician, Name), (Upload, List<Text>)>()
    for action in actions {
      match action {
        :save(who, name, sent) => {
          (client, manifest) = (clients[Int(who)], sent.manifest(who))
          limit = if sent.is_limited { some(1) } else { none }
          status = upload(client, name.name, manifest, sent.protocol.name, limit).status()
          if model.get((who, name)) is some((saved, _)) {
            expect status == if saved == sent { 200 } else { 409 }
          } else {
            files = files_of(client, name.name)
            expect status == 201 and files[0] == manifest
            model[(who, name)] = (sent, files)
          }
        }
        :delete(who, name) => {
          status = clients[Int(who)].delete("/runs/{name}").status()
          expect status == if model.swap_remove((who, name)) is none { 404 } else { 204 }
        }
        :leave_and_rejoin(who) => {
          password = json.object().put("password", "{who} password").finish()
          expect clients[Int(who)].call("DELETE", "/me", password).status() == 204
          expect clients[Int(who)].get("/runs").status() == 401
          model.retain(((owner, _), _) => owner != who)
          clients[Int(who)] = sign_up(who.name)
        }
        :lose_power => {
          power_loss()
          start([])
        }
        :wait_a_day => wait(day)
      }

      for who in Technician.all {
        client = clients[Int(who)]
        expect client.get("/runs").int_at("runs.size") == model.count((key, _) => key.0 == who)
        for name in Name.all {
          match model.get((who, name)) {
            some((_, files)) => expect files_of(client, name.name) == files
            none => expect client.get("/runs/{name}/manifest.csv").status() == 404
          }
        }
      }
    }
  })
}

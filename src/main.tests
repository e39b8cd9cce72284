// These tests run the real server on a simulated network, disk and clock.
import codec
import json
import sha256
import tasks
import server/access_test { Customer }
import server/request_search
import server/scenarios {
  TestClient, anonymous, checkpoint, count_files_containing, day, kill, power_loss, start, wait,
}
import server/two_worlds
import ./helpers { as_typed, awkward_labels, manifest_of, numbered, samples_in_groups }
import ./manifest { Sample }
import ./protocols { BuiltIn }
import ./scenes/steps {
  files_of, log_in, one_donor, pcr, plate_sizes, refusal, sign_up, two_donors, upload,
  upload_and_check, with_server,
}

with scenarios

test "a run survives a crash, and its name can't be used for another" {
  with_server(() => {
    ann = sign_up("ann")
    first = upload(ann, "monday", two_donors)
    expect first.status() == 201
    plate_map = ann.get("/runs/monday/plate-map.csv").body

    kill()
    start([])
    expect ann.get("/runs/monday/plate-map.csv").body == plate_map
    again = upload(ann, "monday", two_donors)
    expect again.status() == 200 and again.body == first.body
    expect upload(ann, "monday", one_donor).text_at("error") == "name_taken"
    expect upload(ann, "monday", two_donors, "qpcr").text_at("error") == "name_taken"
    expect upload(ann, "monday", two_donors, max_plates: 1).text_at("error") == "name_taken"
    expect upload(sign_up("bo"), "monday", one_donor).status() == 201
  })
}

test "the downloads keep controls fixed, groups apart and every sample accounted for" {
  with_server(() => {
    ann = sign_up("ann")
    samples = samples_in_groups([100, 45, 30, 12, 1])
    manifest = "sample_id,group\n{samples.map(it => "{it.id},{it.group}").join("\n")}"
    for protocol in ["elisa", "qpcr", "bca", "viability"] {
      for limit in [none, some(1), some(2)] {
        name = "{protocol}{limit else 0}"
        run = upload_and_check(ann, name, samples, protocol, limit, manifest: manifest)
        expect (run.int_at("unplaced") == 0) == (limit is none)
      }
    }

    expect ann.get("/runs/bca0/plate-map.csv")
      .header("content-disposition")
      .contains("bca0-plate-map.csv")
  })
}

test "commas, quotes, formulas and accents get from a manifest to the downloads unchanged" {
  with_server(() => {
    ann = sign_up("ann")

    // These fill a viability plate, so that the awkward labels are unplaced if they come last.
    plain = samples_in_groups(List.filled(54, 1))
    awkward = awkward_labels.map(label => Sample { id: label, group: label })
    for at, separator in [",", ";", "\t", "|"] {
      samples = plain + awkward
      typed =
        samples.map(sample => Sample { id: as_typed(sample.id), group: as_typed(sample.group) })
      manifest = manifest_of(typed, separator)
      whole = upload_and_check(ann, "all-{at}", samples, "viability", manifest: manifest)
      limited = upload_and_check(ann, "some-{at}", samples, "viability", 1, manifest: manifest)
      expect whole.int_at("unplaced") == 0 and limited.int_at("unplaced") == awkward.size
    }
  })
}

test "a group is kept apart on the plate map, however its name was typed or pasted" {
  ways: List<List<Text>> = [
    ["Ren\u{e9}, 1", "Rene\u{301}, 1", " Ren\u{e9}, 1\u{a0}"],
    ["donor 1", "donor\u{a0}1", "donor  1", "donor 1\u{200b}", "\u{feff}donor 1"],
    ["\u{e9}", "e\u{200b}\u{301}"],  // An invisible character parts the letter from its accent.
  ]

  spellings = each(ways)
  with_server(() => {
    ann = sign_up("ann")
    typed = List.filled_by(45, at => Sample { id: "S{at}", group: spellings[at % spellings.size] })
    (manifest, meant) = (manifest_of(typed), numbered("S", 0, 45, spellings[0]))
    expect upload_and_check(ann, "all", meant, manifest: manifest).int_at("plates") == 2

    limited = upload_and_check(ann, "some", meant, max_plates: 1, manifest: manifest)
    expect limited.int_at("unplaced") == 5
  })
}

test "the manifest comes back byte for byte, with the hash that the run shows" {
  with_server(() => {
    ann = sign_up("ann")
    original = "\u{feff}Group;Sample ID;note\r\n donor 1 ;S1;thawed\r\n\r\n"
    expect upload(ann, "a", original).status() == 201
    expect upload(ann, "a", one_donor).status() == 409

    power_loss()
    start([])
    expect ann.get("/runs/a/manifest.csv").bytes() == original.bytes
    expect ann.get("/runs/a").text_at("manifest_sha256") == codec.hex(sha256.sha256(original))
  })
}

test "runs are listed by name, a page at a time" {
  with_server(() => {
    ann = sign_up("ann")
    for name in ["c", "a", "b"] { expect upload(ann, name, one_donor).status() == 201 }
    first = ann.get("/runs?limit=2")
    expect first.int_at("runs.size") == 2 and first.json_at("runs.0") == ann.get("/runs/a").body
    last = ann.get("/runs?from={first.text_at("next")}")
    expect last.text_at("runs.0.name") == "c" and last.json_at("next") == "null"
  })
}

test "a deleted run is gone with its manifest, and another run of the same file is kept" {
  with_server(() => {
    ann = sign_up("ann")
    for name in ["a", "b"] { expect upload(ann, name, one_donor).status() == 201 }
    expect ann.delete("/runs/a").status() == 204
    expect ann.delete("/runs/a").status() == 404
    for part in ["", "/manifest.csv", "/plate-map.csv", "/unplaced.csv", "/protocol"] {
      expect ann.get("/runs/a{part}").status() == 404
    }

    wait(day)
    expect ann.get("/runs/b/manifest.csv").body == one_donor
    expect ann.delete("/runs/b").status() == 204
    wait(day)
    expect count_files_containing("donor 9") == 0
  })
}

test "a bad manifest is refused with its row, and nothing is saved" {
  with_server(() => {
    ann = sign_up("ann")
    refused = upload(ann, "a", "{two_donors}S1,donor 3\n")
    expect refused.status() == 400 and refused.text_at("error") == "bad_manifest"
    expect refused.text_at("message") == "manifest: row 5: sample_id is the same as in row 2"

    mended = upload(ann, "a", two_donors, "bca")
    expect mended.status() == 201
    expect mended.int_at("samples") == 3 and mended.text_at("protocol") == "bca"
  })
}

fn manifest_refusal(client: TestClient, name: Str, manifest: Str) -> Text {
  refusal(client, name, upload(client, name, manifest), "bad_manifest")
}

test "a manifest that's joined to one with another separator is refused" {
  with_server(() => {
    ann = sign_up("ann")
    (first, second) = each(
      ("sample_id,group\nS1,a\nS2,b\n", "sample_id;group;volume, ml\nS3;a;1,5\nS4;b;2,5\n"),
      ("sample_id;group\nS1;a\nS2;b\n", "sample_id,group,volume; ml\nS3,a,1;5\nS4,b,2;5\n"),
    )
    expect manifest_refusal(ann, "a", "{first}{second}") == "manifest: row 4: it's a second header"

    for at, manifest in [first, second, "sample_id,group\nS1;x,a|b\nS2,group\n"] {
      run = upload(ann, "run-{at}", manifest)
      expect run.status() == 201 and run.int_at("samples") == 2
    }
  })
}

test "ditto marks in a short row can't lose a sample or make up a group" {
  with_server(() => {
    manifest = "sample_id,group,note\nS1,donor 1,\nS2,\"\nS3,\",thawed\nS4,donor 2,\n"
    expect manifest_refusal(sign_up("ann"), "a", manifest)
      == "manifest: row 3: group has a line break"
  })
}

test "a note may have a line break, but a group may not" {
  with_server(() => {
    ann = sign_up("ann")
    manifest = "sample_id,group,note\nS1,a,\"thawed\nspun, split\"\nS2,b,\n"
    accepted = upload(ann, "a", manifest)
    expect accepted.status() == 201 and accepted.int_at("samples") == 2
    expect manifest_refusal(ann, "b", manifest.replace("S1,a,", "S1,\"a\n\","))
      == "manifest: row 2: group has a line break"
  })
}

test "genotypes aren't relabelled, and are laid out once they have names of their own" {
  with_server(() => {
    ann = sign_up("ann")
    names = ["AA", "Aa", "aa"]
    clashing = List.filled_by(72, at => Sample { id: "S{at}", group: names[at / 24] })
    reply = upload(ann, "a", manifest_of(clashing), max_plates: 1)
    expect refusal(ann, "a", reply, "bad_manifest")
      == `manifest: row 26: group "Aa" is spelled "AA" in row 2`

    new_names = ["AA hom", "Aa het", "aa null"]
    renamed = List.filled_by(72, at => Sample { id: "S{at}", group: new_names[at / 24] })
    run = upload_and_check(ann, "a", renamed, max_plates: 1)
    expect run.int_at("plates") == 1 and run.int_at("unplaced") == 0
  })
}

test "the first clash of capitals is reported, with the row where its group first appeared" {
  with_server(() => {
    manifest = "sample_id,group\nS1,AA\nS2,bb\nS3,AA\nS4,Aa\nS5,BB\n"
    expect manifest_refusal(sign_up("ann"), "a", manifest)
      == `manifest: row 5: group "Aa" is spelled "AA" in row 2`
  })
}

test "clashing groups are quoted whole in the reply, and never logged" {
  with_server(() => {
    (ann, since) = (sign_up("ann"), checkpoint())
    names = ["Smith", "SMITH"].map(name => "{name} \"\{message}\" \\ ".pad_end(200, '.'))
    reply = upload(ann, "a", manifest_of(names.map(name => Sample { id: name, group: name })))
    expect refusal(ann, "a", reply, "bad_manifest")
      == "manifest: row 3: group \"{names[1]}\" is spelled \"{names[0]}\" in row 2"
    expect reply.text_at("field") == "manifest"

    wait(day)
    expect since.places_reached("Smith") == [] and since.places_reached("SMITH") == []
  })
}

test "a no-break space doesn't hide a clash of capitals, or make one" {
  with_server(() => {
    ann = sign_up("ann")
    manifest = "sample_id,group\nS1,Donor 1\nS2,donor\u{a0}1\n"
    expect manifest_refusal(ann, "a", manifest)
      == "manifest: row 3: group \"donor\u{a0}1\" is spelled \"Donor 1\" in row 2"

    shown = [Sample { id: "S1", group: "Donor 1" }, Sample { id: "S2", group: "Donor 1" }]
    _ = upload_and_check(ann, "a", shown, manifest: manifest.replace("donor", "Donor"))
  })
}

test "the micro sign and mu are one group, headings ignore case, and ids don't" {
  with_server(() => {
    manifest = "Sample ID,GROUP\nS1,10 \u{b5}M\ns1,10 \u{3bc}M\n"
    shown = [Sample { id: "S1", group: "10 \u{b5}M" }, Sample { id: "s1", group: "10 \u{b5}M" }]
    _ = upload_and_check(sign_up("ann"), "a", shown, manifest: manifest)
  })
}

test "when two uploads want the same name at once, only one gets it" {
  with_server(() => {
    ann = sign_up("ann")
    manifests = [one_donor, two_donors]
    statuses =
      simulate(only: [], () => tasks.map_index(2, i => upload(ann, "a", manifests[i]).status()))
    expect statuses.has(201) and statuses.has(409)

    // The run's manifest and its layout are both the winner's.
    winner = manifests[statuses.find(201) else panic("one got it")]
    expect ann.get("/runs/a/manifest.csv").body == winner
    expect ann.get("/runs/a/plate-map.csv").contains("donor 9") == (winner == one_donor)
  })
}

test "the unplaced list can be the next manifest, alone or with rows added" {
  with_server(() => {
    (ann, samples) = (sign_up("ann"), numbered("-S", 0, 80, "+/-"))
    expect upload_and_check(ann, "mon", samples, max_plates: 1).int_at("unplaced") == 40

    list = ann.get("/runs/mon/unplaced.csv").body
    expect list.contains("'-S40") and list.contains("'+/-")
    expect upload_and_check(ann, "tue", samples[40..], manifest: list).int_at("plates") == 1

    added = numbered("N", 0, 40, "+/-")
    longer = list + added.map(sample => "{sample.id},+/-,\n").join("")
    _ = upload_and_check(ann, "wed", samples[40..] + added, manifest: longer)
    expect plate_sizes(ann, "wed") == [40, 40]
    expect ann.get("/runs/wed/manifest.csv").body == longer
  })
}

test "a group is kept apart when its hyphen was pasted as a dash or a minus sign" {
  with_server(() => {
    ann = sign_up("ann")
    (first, second) = each(("IL-6", "IL\u{2013}6"), ("+/\u{2212}", "+/-"))
    typed = numbered("S", 0, 40, first) + numbered("S", 40, 80, second)
    _ = upload_and_check(ann, "a", numbered("S", 0, 80, first), manifest: manifest_of(typed))
    expect plate_sizes(ann, "a") == [40, 40]
  })
}

type Technician = ann | bo
type Name = monday | friday
data Upload { is_large: Bool, protocol: BuiltIn, is_limited: Bool }

type Action =
  | save(Technician, Name, Upload)
  | delete(Technician, Name)
  | leave_and_rejoin(Technician)
  | lose_power
  | wait_a_day

type Actions = List<Action> where it.size <= 12

fn Upload.manifest(self, owner: Technician) -> Text {
  size = if @is_large { 45 } else { 2 }
  manifest_of(List.filled_by(size, at => Sample { id: "{owner}-{at}", group: "g" }))
}

test "each technician's runs stay as they were saved, whatever anyone does next" (
  actions: Actions,
) {
  set_time_limit(120s)
  with_server(() => {
    var clients = Technician.all.map(who => sign_up(who.name))
    var model = Map<(Technician, Name), (Upload, List<Text>)>()
    for action in actions {
      match action {
        :save(who, name, sent) => {
          (client, manifest) = (clients[Int(who)], sent.manifest(who))
          limit = if sent.is_limited { some(1) } else { none }
          status = upload(client, name.name, manifest, sent.protocol.name, limit).status()
          if model.get((who, name)) is some((saved, _)) {
            expect status == if saved == sent { 200 } else { 409 }
          } else {
            files = files_of(client, name.name)
            expect status == 201 and files[0] == manifest
            model[(who, name)] = (sent, files)
          }
        }
        :delete(who, name) => {
          status = clients[Int(who)].delete("/runs/{name}").status()
          expect status == if model.swap_remove((who, name)) is none { 404 } else { 204 }
        }
        :leave_and_rejoin(who) => {
          password = json.object().put("password", "{who} password").finish()
          expect clients[Int(who)].call("DELETE", "/me", password).status() == 204
          expect clients[Int(who)].get("/runs").status() == 401
          model.retain(((owner, _), _) => owner != who)
          clients[Int(who)] = sign_up(who.name)
        }
        :lose_power => {
          power_loss()
          start([])
        }
        :wait_a_day => wait(day)
      }

      for who in Technician.all {
        client = clients[Int(who)]
        expect client.get("/runs").int_at("runs.size") == model.count((key, _) => key.0 == who)
        for name in Name.all {
          match model.get((who, name)) {
            some((_, files)) => expect files_of(client, name.name) == files
            none => expect client.get("/runs/{name}/manifest.csv").status() == 404
          }
        }
      }
    }
  })
}

// This runs many times, each with a different fault inside `simulate`: a crash, a power loss, a
// full disk or a failed sync, at each write and sync in turn.
test "whatever fails, an acknowledged run is kept, and an upload can be sent again" {
  set_time_limit(120s)
  with_server(() => {
    ann = sign_up("ann")
    replies = simulate(() => tasks.map_index(2, i => upload(ann, "run-{i}", two_donors)))
    for i, reply in replies {
      retry = upload(ann, "run-{i}", two_donors)
      expect retry.status() is 200 | 201
      if reply.end is :status(201) { expect retry.status() == 200 and retry.body == reply.body }
      expect ann.get("/runs/run-{i}/manifest.csv").body == two_donors
    }

    expect ann.get("/runs").int_at("runs.size") == 2
  })
}

// The next four tests find each route by themselves, but can't make up a form with a file, so
// this sends one.
fn set_up_customer(name: Str) -> Customer {
  (owner, spare) = (sign_up(name), log_in(name))
  kit = `{"blanks":["B1"],"standards":[{"well":"C1","standard":1},{"well":"D1","standard":2}],`
    + pcr[1..].replace("NTC", "{name}-label")
  expect owner.put("/protocols/{name}-kit", kit).status() == 201
  manifest = "sample_id,group\n{name}-sample,{name}-donor\n"
  expect upload(owner, "{name}-run", manifest, "{name}-kit").status() == 201
  Customer { people: [owner], leavers: [(spare, spare.new_request("POST", "/logout", ""))] }
}

test "each route keeps technicians apart" {
  set_time_limit(5m)
  access_test.run(with_server, set_up_customer)
}

test "no sequence of requests breaks a rule" (seed: request_search.Seed) {
  request_search.run(with_server, seed, set_up_customer)
}

// Ann uploads in only one of two worlds, and the others have to be sent the same in both.
test "nobody else can tell that Ann has a run" {
  two_worlds.run(with_server, worlds => {
    (ann, bo) = (set_up_customer("ann").people[0], set_up_customer("bo").people[0])
    _ = worlds.secretly(
      owner: ann,
      outsiders: [bo, anonymous()],
      () => upload(ann, "secret", two_donors),
    )
  })
}

test "nobody else can tell that Ann has a protocol" {
  two_worlds.run(with_server, worlds => {
    (ann, bo) = (set_up_customer("ann").people[0], set_up_customer("bo").people[0])
    _ = worlds.secretly(
      owner: ann,
      outsiders: [bo, anonymous()],
      () => ann.put("/protocols/secret", pcr),
    )
  })
}

test "an old session needs the password to delete the account" {
  with_server(() => {
    ann = sign_up("ann")
    wait(day)
    expect ann.delete("/me").status() == 403
    expect ann.call("DELETE", "/me", `{"password":"ann password"}`).status() == 204
  })
}

// The quota for manifests. src/state.tests has those for runs and samples.
import tasks
import server/attachments
import server/saved_state
import server/scenarios { Reply, TestClient, count_files_containing, day, wait }
import ../main
import ./steps { sign_up, upload }

with scenarios

// This is the real server, with room for only 1,000 bytes of each technician's manifests.
fn small_quota_main() -> u8 {
  options = saved_state.Options { files: attachments.Options { max_bytes_per_owner: 1_000 } }
  main.serve(options) catch _ { return 1 }
  0
}

// Uploads one sample that's named after its run, in a manifest of this many bytes.
fn upload_padded(client: TestClient, name: Str, size: Int) -> Reply {
  upload(client, name, "sample_id,group,note\n{name},a,".pad_end(size, 'x'))
}

fn check_is_over_quota(client: TestClient, name: Str, reply: Reply) {
  expect reply.status() == 409 and reply.text_at("error") == "conflict"
  expect reply.text_at("message").contains("Delete some runs")
  expect client.get("/runs/{name}").status() == 404
}

test "at the quota for manifests, a technician is told to delete some runs" {
  scenarios.run(small_quota_main, () => {
    ann = sign_up("ann")
    for name in ["a", "b"] { expect upload_padded(ann, name, 400).status() == 201 }
    check_is_over_quota(ann, "last", upload_padded(ann, "last", 400))
    wait(day)
    expect count_files_containing("last,a,") == 0

    expect ann.delete("/runs/a").status() == 204
    expect upload_padded(ann, "last", 400).status() == 201
  })
}

type Slot = Int where 0 <= it <= 3
type Hundreds = Int where 1 <= it <= 11
type QuotaStep = send(Slot, Hundreds) | delete(Slot)
type QuotaSteps = List<QuotaStep> where it.size <= 12

test "an upload is saved if it fits the quota, and otherwise says what to do" (steps: QuotaSteps) {
  set_time_limit(120s)
  scenarios.run(small_quota_main, () => {
    ann = sign_up("ann")
    var saved = Map<Slot, Int>()
    for step in steps {
      match step {
        :delete(slot) => {
          status = ann.delete("/runs/{slot}").status()
          expect status == if saved.swap_remove(slot) is none { 404 } else { 204 }
        }
        :send(slot, hundreds) => {
          // A name that's taken is sent its own manifest again, which needs no room.
          size = saved.get(slot) else (100 * hundreds)
          reply = upload_padded(ann, "{slot}", size)
          if saved.has(slot) {
            expect reply.status() == 200
          } else if saved.values().sum() + size <= 1_000 {
            expect reply.status() == 201
            saved[slot] = size
          } else {
            check_is_over_quota(ann, "{slot}", reply)
          }
        }
      }
    }
  })
}

test "uploads at the same time can't take a technician past the quota, or fill another's" {
  scenarios.run(small_quota_main, () => {
    (ann, bo) = (sign_up("ann"), sign_up("bo"))
    expect upload_padded(ann, "first", 600).status() == 201
    replies = simulate(only: [], () => tasks.map_index(4, at => {
      upload_padded(if at < 3 { ann } else { bo }, "{at}", 300)
    }))

    expect replies[..3].count(reply => reply.status() == 201) == 1 and replies[3].status() == 201
    for at, reply in replies {
      if reply.status() != 201 { check_is_over_quota(ann, "{at}", reply) }
    }
  })
}

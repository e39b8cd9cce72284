// An upload's name, form and size.
import multipart
import url
import server/scenarios { Reply, TestClient, anonymous }
import ../helpers { manifest_of, samples_in_groups }
import ./steps { form_of, one_donor, refusal, send_form, sign_up, two_donors, upload, with_server }

with scenarios

test "an upload needs a plain name, a manifest, a protocol and someone who is signed in" {
  with_server(() => {
    ann = sign_up("ann")
    for name in ["a%20b", "a%22b", "a.b", "a".repeat(65)] {
      reply = upload(ann, name, one_donor)
      expect reply.text_at("field") == "name"
      expect refusal(ann, name, reply, "bad_request")
        == "name: must be 1 to 64 letters, digits, - or _"
    }

    expect send_form(ann, "a", [:field("manifest", one_donor)]).text_at("field") == "manifest"
    for protocol in ["", "western", "ELISA", "p".repeat(10_000)] {
      expect upload(ann, "a", one_donor, protocol).text_at("field") == "protocol"
    }

    for limit in ["0", "-1", "1.5", "two", "9".repeat(20)] {
      reply = send_form(ann, "a", form_of(one_donor) + [:field("max_plates", limit)])
      expect reply.text_at("field") == "max_plates"
    }

    expect upload(anonymous(), "a", one_donor).status() == 401
  })
}

test "a limit on plates is the same limit, however its number is written" {
  with_server(() => {
    ann = sign_up("ann")
    replies = [" 2 ", "2", "02", "+2", "3"].map(
      limit => send_form(ann, "a", form_of(one_donor) + [:field("max_plates", limit)])
    )

    expect replies.map(reply => reply.status()) == [201, 200, 200, 200, 409]
    expect replies[0].json_at("max_plates") == "2" and replies[4].text_at("error") == "name_taken"
  })
}

test "a file input that was left empty is no file" {
  with_server(() => {
    // The library won't write an empty file name, so that's taken out afterward.
    form = multipart.encode(form_of(one_donor) + [:file("extra", "unnamed", "", "")])
    reply = sign_up("ann")
      .with_header("content-type", form.content_type)
      .call_with_bytes("PUT", "/runs/a", form.body.replace("unnamed", ""))
    expect reply.status() == 201
  })
}

test "a limit on plates that's sent the wrong way is refused, and so is a second file" {
  with_server(() => {
    ann = sign_up("ann")
    manifest = manifest_of(samples_in_groups([50, 50, 50, 50]))
    usual = form_of(manifest)
    refused = [
      ("max-plates", send_form(ann, "a", usual + [:field("max-plates", "1")])),
      ("manifest2", send_form(ann, "a", usual + [:file("manifest2", "more.csv", "", one_donor)])),
      ("max_plates", send_form(ann, "a", usual + [:file("max_plates", "limit.txt", "", "1")])),
      ("max_plates", send_form(ann, "a?max_plates=1", usual)),
    ]

    for (field, reply) in refused {
      _ = refusal(ann, "a", reply, "bad_request")
      expect reply.text_at("field") == field
    }

    run = send_form(ann, "a", usual + [:field("max_plates", "1")])
    expect run.status() == 201 and run.int_at("plates") == 1 and run.int_at("unplaced") == 120
  })
}

type SentAs = text | file | query
data Input { name: Text, sent_as: SentAs }

// Each value would be good under its own name.
fn Input.value(self) -> Text {
  match @name {
    "manifest" => two_donors
    "protocol" => "bca"
    "skip_wells" => "C5"
    "_charset_" => "utf-8"
    else => "7"
  }
}

fn send_inputs(client: TestClient, name: Str, inputs: [Input]) -> Reply {
  values = inputs.map(input => input.value())
  var parts = List<multipart.Part>(), query = Text("")
  for at, input in inputs {
    match input.sent_as {
      :text => parts.push(:field(input.name, values[at]))
      :file => parts.push(:file(input.name, "a.csv", "text/csv", values[at]))
      :query => url.add_param(edit query, input.name, values[at])
    }
  }

  send_form(client, if query.is_empty() { name } else { "{name}?{query}" }, parts)
}

// To a good upload, with or without an optional field, this adds each name in each way, at either
// end.
test "whatever an upload is sent with is either used or refused by name" {
  set_time_limit(120s)
  with_server(() => {
    ann = sign_up("ann")
    limit = Input { name: "max_plates", sent_as: :text }
    skip = Input { name: "skip_wells", sent_as: :text }
    needed: List<Input> = [
      Input { name: "manifest", sent_as: :file },
      Input { name: "protocol", sent_as: :text },
    ]
    names = [
      "manifest",
      "protocol",
      "max_plates",
      "skip_wells",
      "Manifest",
      "max_plates ",
      "max_plates[]",
      "name",
      "_charset_",
      "\u{e9} \"&=",
    ]

    for good in [needed, needed + [limit], needed + [skip]] {
      for extra in names.flat_map(name => SentAs.all.map(sent_as => Input { name, sent_as })) {
        for inputs in [[extra] + good, good + [extra]] {
          reply = send_inputs(ann, "a", inputs)
          if [limit, skip].has(extra) and not good.has(extra) {
            expect reply.status() == 201 and reply.int_at("samples") == 3
            expect reply.text_at("protocol") == "bca"
            expect reply.json_at("max_plates") == if inputs.has(limit) { "7" } else { "null" }
            expect reply.json_at("skip_wells") == if inputs.has(skip) { `["C5"]` } else { "[]" }
            expect ann.delete("/runs/a").status() == 204
          } else {
            _ = refusal(ann, "a", reply, "bad_request")
            expect reply.text_at("field") == extra.name
          }
        }
      }
    }
  })
}

test "only an unplaced list may be over 4 MiB" {
  with_server(() => {
    ann = sign_up("ann")
    rows = "\r\nS1,a,{"x".repeat(4 << 20)}"
    refused = upload(ann, "a", "sample_id,group,note{rows}")
    expect refused.status() == 413 and refused.text_at("error") == "too_large"
    expect upload(ann, "a", "sample_id,group,reason{rows}").status() == 201
  })
}

test "an upload that begins with just the unplaced list's header line may be 16 MiB" {
  set_time_limit(120s)
  (line_end, mebibytes, status) = each(("\r\n", 5, 201), ("\n", 5, 413), ("\r\n", 16, 413))
  with_server(() => {
    manifest = "sample_id,group,reason{line_end}S1,a,{"x".repeat(mebibytes << 20)}"
    expect upload(sign_up("ann"), "a", manifest).status() == status
  })
}

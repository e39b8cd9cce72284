// How an uploaded manifest's rows and groups are read, and how a bad one is refused.
import server/scenarios { TestClient, checkpoint, day, wait }
import ../helpers { manifest_of, numbered }
import ../manifest { Sample }
import ./steps {
  manifest_refusal, plate_sizes, refusal, sign_up, two_donors, upload, upload_and_check,
  with_server,
}

with scenarios

test "a bad manifest is refused with its row, and nothing is saved" {
  with_server(() => {
    ann = sign_up("ann")
    refused = upload(ann, "a", "{two_donors}S1,donor 3\n")
    expect refused.status() == 400 and refused.text_at("error") == "bad_manifest"
    expect refused.text_at("message") == "manifest: row 5: sample_id is the same as in row 2"

    mended = upload(ann, "a", two_donors, "bca")
    expect mended.status() == 201
    expect mended.int_at("samples") == 3 and mended.text_at("protocol") == "bca"
  })
}

test "a manifest that's joined to one with another separator is refused" {
  with_server(() => {
    ann = sign_up("ann")
    (first, second) = each(
      ("sample_id,group\nS1,a\nS2,b\n", "sample_id;group;volume, ml\nS3;a;1,5\nS4;b;2,5\n"),
      ("sample_id;group\nS1;a\nS2;b\n", "sample_id,group,volume; ml\nS3,a,1;5\nS4,b,2;5\n"),
    )
    expect manifest_refusal(ann, "a", "{first}{second}") == "manifest: row 4: it's a second header"

    for at, manifest in [first, second, "sample_id,group\nS1;x,a|b\nS2,group\n"] {
      run = upload(ann, "run-{at}", manifest)
      expect run.status() == 201 and run.int_at("samples") == 2
    }
  })
}

test "a row that ends in an unplaced list's reason is only read with the file's own separator" {
  with_server(() => {
    (ann, start_of_file) = (sign_up("ann"), "sample_id,group,reason\nsample_id|group|x,a,")
    sample = Sample { id: "sample_id|group|x", group: "a" }
    _ = upload_and_check(ann, "a", [sample], manifest: "{start_of_file}plates_full\n")
    expect manifest_refusal(ann, "b", "{start_of_file}thawed\n")
      == "manifest: row 2: it's a second header"
  })
}

test "ditto marks in a short row can't lose a sample or make up a group" {
  with_server(() => {
    manifest = "sample_id,group,note\nS1,donor 1,\nS2,\"\nS3,\",thawed\nS4,donor 2,\n"
    expect manifest_refusal(sign_up("ann"), "a", manifest)
      == "manifest: row 3: group has a line break"
  })
}

test "a note may have a line break, but a group may not" {
  with_server(() => {
    ann = sign_up("ann")
    manifest = "sample_id,group,note\nS1,a,\"thawed\nspun, split\"\nS2,b,\n"
    accepted = upload(ann, "a", manifest)
    expect accepted.status() == 201 and accepted.int_at("samples") == 2
    expect manifest_refusal(ann, "b", manifest.replace("S1,a,", "S1,\"a\n\","))
      == "manifest: row 2: group has a line break"
  })
}

test "a group is kept apart on the plate map, however its name was typed or pasted" {
  ways: List<List<Text>> = [
    ["Ren\u{e9}, 1", "Rene\u{301}, 1", " Ren\u{e9}, 1\u{a0}"],
    ["donor 1", "donor\u{a0}1", "donor  1", "donor 1\u{200b}", "\u{feff}donor 1"],
    ["\u{e9}", "e\u{200b}\u{301}"],  // An invisible character parts the letter from its accent.
  ]

  spellings = each(ways)
  with_server(() => {
    ann = sign_up("ann")
    typed = List.filled_by(45, at => Sample { id: "S{at}", group: spellings[at % spellings.size] })
    (manifest, meant) = (manifest_of(typed), numbered("S", 0, 45, spellings[0]))
    expect upload_and_check(ann, "all", meant, manifest: manifest).int_at("plates") == 2

    limited = upload_and_check(ann, "some", meant, max_plates: 1, manifest: manifest)
    expect limited.int_at("unplaced") == 5
  })
}

test "a group is kept apart when its hyphen was pasted as a dash or a minus sign" {
  with_server(() => {
    ann = sign_up("ann")
    (first, second) = each(("IL-6", "IL\u{2013}6"), ("+/\u{2212}", "+/-"))
    typed = numbered("S", 0, 40, first) + numbered("S", 40, 80, second)
    _ = upload_and_check(ann, "a", numbered("S", 0, 80, first), manifest: manifest_of(typed))
    expect plate_sizes(ann, "a") == [40, 40]
  })
}

test "the micro sign and mu are one group, headings ignore case, and ids don't" {
  with_server(() => {
    manifest = "Sample ID,GROUP\nS1,10 \u{b5}M\ns1,10 \u{3bc}M\n"
    shown = [Sample { id: "S1", group: "10 \u{b5}M" }, Sample { id: "s1", group: "10 \u{b5}M" }]
    _ = upload_and_check(sign_up("ann"), "a", shown, manifest: manifest)
  })
}

test "genotypes aren't relabelled, and are laid out once they have names of their own" {
  with_server(() => {
    ann = sign_up("ann")
    names = ["AA", "Aa", "aa"]
    clashing = List.filled_by(72, at => Sample { id: "S{at}", group: names[at / 24] })
    reply = upload(ann, "a", manifest_of(clashing), max_plates: 1)
    expect refusal(ann, "a", reply, "bad_manifest")
      == `manifest: row 26: group "Aa" is spelled "AA" in row 2`

    new_names = ["AA hom", "Aa het", "aa null"]
    renamed = List.filled_by(72, at => Sample { id: "S{at}", group: new_names[at / 24] })
    run = upload_and_check(ann, "a", renamed, max_plates: 1)
    expect run.int_at("plates") == 1 and run.int_at("unplaced") == 0
  })
}

test "the first clash of capitals is reported, with the row where its group first appeared" {
  with_server(() => {
    manifest = "sample_id,group\nS1,AA\nS2,bb\nS3,AA\nS4,Aa\nS5,BB\n"
    expect manifest_refusal(sign_up("ann"), "a", manifest)
      == `manifest: row 5: group "Aa" is spelled "AA" in row 2`
  })
}

test "clashing groups are quoted whole in the reply, and never logged" {
  with_server(() => {
    (ann, since) = (sign_up("ann"), checkpoint())
    names = ["Smith", "SMITH"].map(name => "{name} \"\{message}\" \\ ".pad_end(200, '.'))
    reply = upload(ann, "a", manifest_of(names.map(name => Sample { id: name, group: name })))
    expect refusal(ann, "a", reply, "bad_manifest")
      == "manifest: row 3: group \"{names[1]}\" is spelled \"{names[0]}\" in row 2"
    expect reply.text_at("field") == "manifest"

    wait(day)
    expect since.places_reached("Smith") == [] and since.places_reached("SMITH") == []
  })
}

test "a no-break space doesn't hide a clash of capitals, or make one" {
  with_server(() => {
    ann = sign_up("ann")
    manifest = "sample_id,group\nS1,Donor 1\nS2,donor\u{a0}1\n"
    expect manifest_refusal(ann, "a", manifest)
      == "manifest: row 3: group \"donor\u{a0}1\" is spelled \"Donor 1\" in row 2"

    shown = [Sample { id: "S1", group: "Donor 1" }, Sample { id: "S2", group: "Donor 1" }]
    _ = upload_and_check(ann, "a", shown, manifest: manifest.replace("donor", "Donor"))
  })
}

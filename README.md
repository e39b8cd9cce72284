# Well Plate Mapper

This is an HTTP service for a lab technician who is preparing an assay on 96-well plates. You upload
a manifest, which lists your samples and the group of each, such as its donor or its treatment. You
get back a plate map for the pipetting robot, and a list of any samples that didn't fit.

The service leaves the blanks and standards where your protocol fixes them, and never puts two
samples of one group side by side. It also shares each group among the plates, and between their
rims and their insides, so that contamination or an edge effect is less likely to pass for a
difference between groups. Each run is saved with the manifest and the protocol that it came from.

## Laying out a run

Build the server and start it. It listens on 127.0.0.1:8080, and keeps its data in data/.

    stet build
    tmp/main

In another terminal, sign up, and upload three samples as the run `monday`. This uses the built-in
protocol `elisa`, and allows the run one plate.

    TOKEN=$(curl -s 127.0.0.1:8080/join --json '{"name": "ann", "password": "a long password"}' |
      sed 's/.*"token":"\([^"]*\)".*/\1/')
    printf 'sample_id,group\nS1,donor 1\nS2,donor 1\nS3,donor 2\n' > samples.csv
    curl -s -X PUT 127.0.0.1:8080/runs/monday -H "Authorization: Bearer $TOKEN" \
      -F manifest=@samples.csv -F protocol=elisa -F max_plates=1

The reply describes the run. It comes on one line, and yours will have another time.

    {"name":"monday","created_at":"2027-01-07T17:28:05.705Z",
     "manifest_sha256":"10fd0f27ea78578c0c7f55f0541b8f18ac9ff1bf1480d0a06b55c48fada0dd42",
     "protocol":"elisa","skip_wells":[],"samples_per_plate":80,"max_of_one_group":40,
     "max_plates":1,"samples":3,"plates":1,"unplaced":0}

A plate of this protocol has room for 80 samples, and for 40 of one group. Without `max_plates`, a
run takes as few plates as hold every sample.

Download the plate map, which has a row for each well. This shows its first rows and its samples.

    curl -s 127.0.0.1:8080/runs/monday/plate-map.csv -H "Authorization: Bearer $TOKEN" > map.csv
    head -3 map.csv; grep ,sample, map.csv

It prints:

    plate,well,type,sample_id,group,standard
    1,A1,standard,,,1
    1,B1,standard,,,2
    1,B3,sample,S3,donor 2,
    1,A7,sample,S2,donor 1,
    1,E10,sample,S1,donor 1,

Then download the list of samples that didn't fit.

    curl -s 127.0.0.1:8080/runs/monday/unplaced.csv -H "Authorization: Bearer $TOKEN"

All three were placed, so it has only its header:

    sample_id,group,reason

Anyone who can reach the server may sign up, so **keep it on a trusted network.**

## Limits

- An upload can be 4 MiB. If its manifest begins with the unplaced list's header line, exactly as it
  was downloaded, it can be 16 MiB, which holds any such list. A larger upload gets 413.
- A manifest can have 20,000 samples and 1,000 columns, and an id or a group can be 200 bytes.
- The name of a run or a protocol, and a control's label, is 1 to 64 letters, digits, `-` or `_`.
- An account can keep 10,000 runs, 1,000,000 samples, 1 GiB of manifests and 100 protocols. Past any
  of those quotas you get 409 `conflict`, with a message that says what to delete.

## What's proved, and what's only tested

The compiler proves the rules about where samples go, for every input. Reading an upload, and
spreading a group out any further than those rules ask, are only tested.

The proofs start from the samples that were read from a manifest, and take two samples to be in one
group when the downloads spell it exactly alike. They assume that a call finishes, without running
out of memory or time, and say nothing of runs that an earlier version saved.

**These are proved of every run that's saved,** by any route:
- Every sample is in a sample well of the run's own copy of its protocol.
- No plate has a sample or a control in one of the run's skipped wells.
- Two samples of one group are never in wells that share an edge, and no well has two samples.
- It has no more plates than its `max_plates`.
- Its placed and unplaced samples add up to its count, and no id is there twice.
- No route edits it or its copy of the protocol.

**These are proved of the layout that's made from a manifest,** where a plate's limits are counted
without the skipped wells:
- The samples that were read have different ids, and each is in exactly one well or once on the
  unplaced list, and never both. No other sample is in the layout.
- No two of its groups have names that differ only in case, or in how an accent was typed. That
  trusts the library's `unicode.name_key`. If a name has invisible characters, it's only tested.
- No other layout could place more samples, or as many on fewer plates, while keeping the controls,
  the skipped wells, the spacing, `max_of_one_group` and `max_plates`. On a built-in protocol with
  nothing skipped, even ignoring `max_of_one_group` wouldn't help.
- A sample is left out only if the run has all the plates that it may, and its reason is true.
- No plate has more of one group than `max_of_one_group`.

**These are proved of every protocol,** whatever its shape:
- It has a sample well, and its `samples_per_plate` and `max_of_one_group` are counted as
  [Protocols](#protocols) describes.
- Any samples within those limits are seated on one plate, in sample wells alone, with no two of a
  group sharing an edge.

**These are proved of the plate map and the unplaced list,** trusting the `csv` library's claims:
- They're valid CSV, whatever is in the ids and groups.
- After its header, the plate map has one row for each well, in order, with that well's plate, name
  and exact contents. Every plate has all of the protocol's controls in their wells, and no others.
- After its header, the unplaced list has one row for each unplaced sample, with its id, group and
  reason. Those are exact once the `'` marks that guard against formulas are taken off.

**This is proved of privacy,** trusting the library's sign-in and store:
- No route opens, saves or deletes another technician's run or protocol.

**These are only tested:**
- Every row of a manifest becomes a sample with that row's id and group, no header does, and a bad
  file is refused.
- Odd spaces, dashes and invisible characters don't split a group, and different groups aren't
  merged. A sample's group reads as its own row had it, capitals included.
- An unplaced list, uploaded as a manifest, gives just the ids and groups that were left out, and no
  other apostrophe is taken off.
- Every field, file and query parameter of an upload is used or refused.
- A run skips just the wells that were listed, and a bad list is refused. Skipping wells changes no
  protocol, and no other run's layout.
- The routes join the proved parts rightly. A run has the protocol and `max_plates` that were sent,
  keeps the manifest that its layout was made from, shows the limits that it was laid out by, and
  sends that layout's files. The tests check those files against rules 1 to 4, 8 and 11 in NOTES.md,
  with a reader of their own. They use ids and groups with commas, quotes, formulas and accents, and
  generated ones.
- The downloads have the right header rows and HTTP headers, and the unplaced list's cells can't run
  as formulas.
- The built-in protocols' controls are where the table below says, and their layouts don't change by
  accident.
- A protocol has the wells, standards and labels that were sent, its description shows the right
  limits, and a bad one is refused.
- A run keeps the version of the protocol that its upload read, even if that's replaced or deleted
  meanwhile. A run from an earlier version keeps its downloads.
- A group is shared evenly among the plates, and spread out within each. It gets its share of the
  rim, and large groups take turns in each well. Those last two are tested on generated runs of the
  built-in protocols, with up to four skipped wells.
- No reply tells one technician anything about another's runs or protocols, even their names or
  counts, and deleting an account deletes them.
- A run and its manifest survive crashes and disk faults, and an upload can be sent again.

The quotas are checked at run time. slow/manifest_quota.stet fills the one for manifests, and is run
by hand. `stet prove` runs the proofs, and `stet test --scripts` runs the other tests.

## Running the server

The variables `HOST`, `PORT` and `DATA` say where it listens and keeps its data, and `HOSTS` lists
the names that it answers to on a network. Runs are held in memory, and **a full account can take
about 600 MB.**

This version reads the runs that earlier ones saved, but they may not read its data. So back up
data/ before you upgrade.

## Routes

| Route | What it does |
|-|-|
| `PUT /runs/NAME` | Lays out and saves a run, from a form with `manifest`, `protocol` and, if you need them, `max_plates` and `skip_wells` |
| `GET /runs/NAME` | Its protocol, `skip_wells`, `samples_per_plate` and `max_of_one_group`, its manifest's SHA-256, and its counts of samples, plates and unplaced samples |
| `GET /runs/NAME/plate-map.csv` | A row for each well, down each column in turn: `plate,well,type,sample_id,group,standard`. The type is `sample`, `standard`, `blank`, `control` or `empty`. A control's label is in `standard` |
| `GET /runs/NAME/unplaced.csv` | A row for each sample that didn't fit: `sample_id,group,reason`. The reason is `plates_full` or `group_too_large` |
| `GET /runs/NAME/manifest.csv` | The manifest, exactly as it was uploaded |
| `GET /runs/NAME/protocol` | The description of its protocol, as that was when the run was laid out, with nothing skipped |
| `DELETE /runs/NAME` | Deletes the run and its manifest |
| `GET /runs` | Your runs, by name. For the next page, pass the reply's `next` as `?from=` |
| `GET /protocols` | Describes the built-in protocols, and then yours by name, if you're signed in |
| `PUT /protocols/NAME` | Saves a protocol of your own, or replaces it, and describes it |
| `GET /protocols/NAME` | Describes a built-in protocol, or one of yours |
| `DELETE /protocols/NAME` | Deletes one of yours. Its runs stay as they are |
| `POST /join`, `/login`, `/logout`, `DELETE /me` | Accounts. Deleting one deletes its runs and protocols |

An upload takes the file `manifest` and the text fields `protocol`, `max_plates` and `skip_wells`,
once each. A blank `max_plates` means no limit, and a blank `skip_wells` means none. Any other field
or file, and any query parameter, gets 400 `bad_request`, with its name in `field`.

## Manifests and downloads

A manifest is a UTF-8 CSV file with one `sample_id` column, one `group` column, and any others. Its
cells may be separated by commas, semicolons, tabs or bars. It's refused if a later row would be a
header under any of those, as when two files are joined.

An id or a group can't have a line break, but another column may have a note of several lines, in
quotes. Stray quotes or ditto marks in such a column can't always be told from a note, and the rows
that they take in are then neither placed nor listed. So **compare the reply's `samples` with your
tubes.**

You can upload an unplaced list as the next manifest, or paste its rows into one. The list puts a
`'` before text that a spreadsheet could run, so in every manifest, an id or a group that's written
as the list would write some other text is read as that text. `'-S40` is the tube `-S40`, and **a
tube that's really labelled `'-S40` has to be written `''-S40`.** Other apostrophes stay, as in
`'x`, `'007` and `5'UTR`.

A manifest is refused if two group names differ only in case. Make the spellings the same if they're
one group, as `WT` and `wt` may be. Rename groups that really differ, such as `AA` and `Aa` to
`AA hom` and `Aa het`. In a group's name, a hyphen, a dash and a minus sign are the same character.

The robot reads the plate map as it is, so its cells are exact. To open it in a spreadsheet, **import
it as text.** Otherwise an id such as `=1+1` runs as a formula, and `007` becomes 7.

## Protocols

The lab's four protocols are built in, in src/protocols.stet:

| Protocol | Standards | Blanks | Samples on a plate |
|-|-|-|-|
| `elisa` | 7 in duplicate, A1 to G2 | H1, H2 | 80 |
| `qpcr` | 6, A1 to F1 | G1, H1 | 88 |
| `bca` | 7 in triplicate, A1 to G3 | H1 to H3 | 72 |
| `viability` | 6, B2 to G2 | The whole rim | 54 |

You can save protocols of your own, and name them in an upload's `protocol`:

    curl -X PUT 127.0.0.1:8080/protocols/my-kit -H "Authorization: Bearer $TOKEN" --json '{
      "blanks": ["H1"],
      "standards": [{"well": "A1", "standard": 1}],
      "controls": [{"well": "H12", "label": "NTC"}],
      "unused": ["A12"]}'

Any list may be left out. Every other well is a sample well, and there has to be one. Wells are
written exactly as in the plate map, and listed once. A standard is a whole number from 1 to 96, and
an unused well is always `empty`. A fault gets 400, and a built-in's name, whatever its capitals,
gets 409 `built_in`.

A description has the `name`, `samples_per_plate`, `max_of_one_group` and the four lists. To work out
`max_of_one_group`, color the plate like a chessboard, and count the sample wells of each color. One
that shares no edge with another sample well counts as both. The limit is the smaller count, which is
half of the sample wells on a built-in protocol. **No plate has more of one group than that, even
where more could be squeezed in.**

An unplaced sample's reason is `plates_full` if every sample well is taken, or `group_too_large` if
its group already has `max_of_one_group` on every plate. If both are true, it may be either.

## Skipping wells

If one of the robot's channels is blocked, name its well in the upload:

    curl -X PUT 127.0.0.1:8080/runs/tuesday -H "Authorization: Bearer $TOKEN" \
      -F manifest=@samples.csv -F protocol=elisa -F skip_wells=C5,D7

Write the wells exactly as in the plate map, in any order, with commas between them. They're `empty`
on every plate of that run, and the protocol stays as it is. The run's own `samples_per_plate` and
`max_of_one_group` are counted as above, from the sample wells that remain, even on a built-in
protocol. Here they're 78 and 39. Its plates and its unplaced samples follow those numbers.

You may skip an unused well, but **not one that holds a blank, a standard or a control.** To do
without such a well, save a protocol that has its contents elsewhere. A list gets 400 `bad_request`
if it has one of those, an unknown or repeated well or an empty item, or if it leaves no sample well.

## The rim, and turns in each well

A group's share of the rim is its placed samples times the fraction of the run's sample wells that
are on the rim. The layout aims to end each group within 2 samples of that, however many plates
there are. Large groups also change color on the chessboard from plate to plate, so two of them take
turns in each well. **Both are a best effort,** which can fall short when a group nearly fills
`max_of_one_group`:
- If your skipped wells or your own shape leave a sample well with no neighbor, such a group may
  need that well on every plate. The lean then grows with the run. A shape that's very narrow or
  broken up can do the same.
- If one color has several more rim wells than the other, a group can end over 2 samples from its
  share, by about as much as one plate makes up. That takes several skipped wells, or your own
  shape.

The rim comes before turns, so a well with just one neighbor may always go to the same group. Turns
are also less even among three or more large groups, and for a small one, which is spread out first.

# Well Plate Mapper

An HTTP service that lays out a manifest's samples on 96-well plates. It leaves the blanks and
standards where the protocol fixes them, never puts two samples of one group side by side, and
shares each group evenly among the plates and between their rims and their insides. Each run is
saved with the manifest that it came from.

## Running it

    stet build
    tmp/main

It listens on 127.0.0.1:8080 and keeps its data in data/. `HOST`, `PORT` and `DATA` change those, and
`HOSTS` lists the names that it answers to on a network.

In another terminal, sign up, upload a manifest, and download the results:

    TOKEN=$(curl -s 127.0.0.1:8080/join --json '{"name": "ann", "password": "a long password"}' |
      sed 's/.*"token":"\([^"]*\)".*/\1/')
    printf 'sample_id,group\nS1,donor 1\nS2,donor 1\nS3,donor 2\n' > samples.csv
    curl -X PUT 127.0.0.1:8080/runs/monday -H "Authorization: Bearer $TOKEN" \
      -F manifest=@samples.csv -F protocol=elisa -F max_plates=1
    curl 127.0.0.1:8080/runs/monday/plate-map.csv -H "Authorization: Bearer $TOKEN"
    curl 127.0.0.1:8080/runs/monday/unplaced.csv -H "Authorization: Bearer $TOKEN"

| Route | What it does |
|-|-|
| `PUT /runs/NAME` | Lays out and saves a run, from a form with `manifest`, `protocol` and, if plates are limited, `max_plates` |
| `GET /runs/NAME` | Its protocol, its manifest's SHA-256, and its counts of samples, plates and unplaced samples |
| `GET /runs/NAME/plate-map.csv` | A row for each well: `plate,well,type,sample_id,group,standard`. The type is `sample`, `standard`, `blank` or `empty` |
| `GET /runs/NAME/unplaced.csv` | A row for each sample that didn't fit: `sample_id,group,reason`. The reason is `plates_full` or `group_too_large` |
| `GET /runs/NAME/manifest.csv` | The manifest, exactly as it was uploaded |
| `DELETE /runs/NAME` | Deletes the run and its manifest |
| `GET /runs` | Your runs, by name. For the next page, pass the reply's `next` as `?from=` |
| `GET /protocols` | Each protocol's control wells |
| `POST /join`, `/login`, `/logout`, `DELETE /me` | Accounts. Deleting one deletes its runs |

A manifest is a UTF-8 CSV file with the columns `sample_id` and `group`, and any others.

| Protocol | Standards | Blanks | Samples on a plate |
|-|-|-|-|
| `elisa` | 7 in duplicate, A1 to G2 | H1, H2 | 80 |
| `qpcr` | 6, A1 to F1 | G1, H1 | 88 |
| `bca` | 7 in triplicate, A1 to G3 | H1 to H3 | 72 |
| `viability` | 6, B2 to G2 | The whole rim | 54 |

One group can have at most half of a plate's sample wells. The protocols are in src/protocols.stet.

## What's proved, and what's tested

**Proved** of every layout that the service makes:
- Each plate has the protocol's controls in their wells, and no sample there.
- Two samples of one group are never in wells that share an edge.
- Each sample that was read from the manifest is in exactly one well or on the unplaced list, and
  never both. A well's type can't hold two.
- It has no more plates than `max_plates`.

It's also proved that no route edits a saved run, or reads, adds or deletes another technician's.
That trusts the library's sign-in and store.

**Only tested:**
- Reading the manifest, including which spellings are one group, and writing the CSV downloads.
- That the protocols' controls are where the table above says.
- That as many samples are placed as any layout could place, on as few plates.
- That groups are shared evenly among the plates. Spreading them within a plate and evening out the
  rim is a best effort, which gets within one sample of each group's share on the designs tested.
- That a run and its manifest survive crashes and disk faults, and an upload can be sent again.

**Checked at run time:** the quotas, and that a well is found for each sample that was given a plate.
If one weren't, the upload would fail and save nothing.

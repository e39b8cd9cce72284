# Reviews

## 2027-01-07, of 0f1669f

Two bugs, both mild. No run broke a rule in SPEC.md's "Control wells are always…" paragraph, apart
from the stray quotes that README.md already warns of.

### Bugs
1. **With skipped wells, the same group gets more of the rim on every plate.**
   - Input: an `elisa` run with `skip_wells=A3,C4`, and a manifest of `S0` to `S389` in `treated`
     and then `S390` to `S779` in `control`. It takes 10 plates, each with 25 rim wells for samples.
   - Right answer: about 125 of each group on the rim, which the groups would get by trading wells
     on five plates. SPEC.md wants edge effects not to pass for a group difference, and README.md
     opens by saying that a group is shared evenly between the rims and the insides. Further down
     it calls that a best effort, but this bias always goes one way and grows with the run.
   - What it did: 201, with 13 `treated` and 12 `control` on the rim of all 10 plates, so 130 against
     120. With 380 of each and `A3,A5,C4,C6` skipped, it's 130 against 110. The first manifest with
     nothing skipped gets 127 of each. A technician's own shape can show the same bias with nothing
     skipped.
2. **A run that's over the quota for manifests gets 403, and no explanation.**
   - Input: as one technician, upload 257 different one-sample manifests, each padded to about
     4,190,000 bytes by a note.
   - Right answer: 409 for the last, since NOTES.md says that's what a run over its quota gets. The
     quotas on runs and samples do give 409, and say to delete some runs.
   - What it did: 403 `{"error":"over_quota","message":"over_quota"}`.

### For the owner to decide
Each of these was tried.
- **Two large groups keep the same wells on every plate.** With 400 of each under `elisa`, each of
  the 80 sample wells has the same group on all 10 plates, and 370 of each is much the same. So a
  channel that dispenses badly always affects the same group. Should they trade wells between plates?
- **A hyphen and a dash make two groups**, as NOTES.md says. 40 samples of `IL-6` and 40 of `IL–6`
  fill one plate edge to edge, with no warning. Should that be refused, as a clash of capitals is?
- **Ids that look the same are different samples.** `S1` is accepted beside `S1` with a zero-width
  space, and so is `é` typed in both ways. The plate map then seems to have one tube in two wells.
- **The unplaced list is meant for a spreadsheet, which may change its ids.** `007`, `MAR12`, `1E5`
  and the barcode `400638133393` are sent bare, and the `csv` library warns that Excel alters such
  cells. README.md says to import as text only of the plate map. No spreadsheet was run.
- **Stray quotes can still lose samples, if a row is also short.** Under `sample_id,group,note`, the
  rows `S1,a,"frozen`, `S2,a` and `S3,b"` get 201 with one sample. Conversely, a well-formed note of
  `thawed twice`, a line break and `see Ann, Bob, or Cy` is refused. README.md and NOTES.md give both.
- **A blocked channel over a control stops the upload.** Skipping A1 under `elisa` gets 400. That's
  the open question in NOTES.md.

### Tried, with no bug found
- 1,475 random runs, on built-in protocols and random shapes, with skipped wells, plate limits and
  groups at the limit. A checker of my own compared their replies and downloads with the rules.
- Odd manifests, forms, lists of wells, plate limits, names and protocols: line endings, byte-order
  marks, joined files, look-alike text, fields sent twice, and 4 MiB of accents or blank lines.
- A stranger, repeats, 16 uploads to one name at once, paging, and replacing a protocol or deleting
  the account during an upload.
- Four kills during uploads, which lost no acknowledged run. A stored manifest that's cut short or
  altered gets 503. With its log cut in half, the store starts with the earlier runs, and logs that
  it dropped a torn end. A second server on the same data is refused.
- 60 runs that the first version saved keep their downloads, and get 200 when they're sent again.
- The quotas on runs, samples and bytes, and sending a run again at each. 20,000 samples take under
  a second, and eight 160 MB plate maps at once take under two.

## 2027-01-07, a second review, of 6e4f8a1

Two more bugs. The first needs an unusual file, and the second is mild. The code is the same as in
the review above, so its two bugs are still open.

### Bugs
1. **Two joined manifests with different separators can be accepted, with made-up samples.**
   - Input: an `elisa` run of this file. Its first three lines and its last three each get 201 alone,
     with two samples.

         sample_id,group
         S1,a
         S2,b
         sample_id;group;volume, ml
         S3;a;1,5
         S4;b;2,5

   - Right answer: 400 `bad_manifest`, naming row 4. NOTES.md says that a second header refuses the
     manifest, "as when two files are joined".
   - What it did: 201, with 5 samples. `S3` and `S4` are neither placed nor listed. The plate map has
     `sample_id;group;volume` in the group `ml`, and `S3;a;1` and `S4;b;2` in the group `5`. With the
     heading `volume`, which has no comma, the file is refused.
2. **On a built-in protocol with nothing skipped, the largest of three groups gets too little rim.**
   - Input: an `elisa` run of `S0` to `S799`, with the first 370 in `g0`, the next 220 in `g1` and the
     last 210 in `g2`. It fills 10 plates, which have 260 rim wells for samples.
   - Right answer: about 120, 72 and 68 on the rim. I built valid plates with 12, 7 and 7 there, and
     with 12, 8 and 6, so that's possible. SPEC.md wants edge effects not to pass for a group
     difference, and README.md says that a group is shared evenly between the rims and the insides.
     It calls that a best effort, but warns of a bias only with skipped wells or your own shape.
   - What it did: 201, with 113, 75 and 72. With 40 other sets of ids, `g0` got 111 to 121, and under
     120 with 36 of them. The gap grows with the run: groups of 9,000, 5,500 and 5,500 get 2,802,
     1,849 and 1,849, where the first one's share is 2,925. `qpcr` with 400, 240 and 230, and `bca`
     with 330, 200 and 190, lean the same way. This is like the first bug of the review above, but
     needs no skipped well, and the group that nearly fills its limit gets less, not more.

### For the owner to decide
Each of these was tried.
- **Uploading the unplaced list as the next manifest changes ids and groups.** It's accepted, and
  the `'` that guards against formulas becomes part of the name. So the robot is asked for `'-S40`,
  where the tube is `-S40`. And 40 unplaced samples of the genotype `+/-`, with 40 new rows of `+/-`
  added, are taken for two groups and fill one plate edge to edge, with no warning. Should such a
  file be refused, or its marks taken off?
- **A ditto mark in the group column is a group of its own**, when it's quoted as a spreadsheet
  would save it (`""""`). With 40 donors of two tubes each, and a ditto for each second tube, the run
  got 201, and four donors had their tubes side by side. Should that group be refused?
- **Sending an upload again doesn't bring back a lost manifest.** With its file gone from data/, the
  same upload gets 200, but the download still gets 503. Should it mend the run, or say that it can't?
- **An invisible direction mark in a group is refused as "a control character".** That's U+200E and
  the like, which pasted text can have. The reply names the row, but there's nothing there to see,
  and NOTES.md also says that groups which differ by invisible characters are one group.
- **A group can share corners though there's room not to.** One group of 17 alone on an `elisa`
  plate has two such pairs, where 20 could fit with none. README.md calls spreading a best effort.

### Tried, with no bug found
- The rim on about 2,900 runs of `elisa`, `qpcr` and `bca`. Only bug 2 turned up.
- Forms as other clients send them: chunked, compressed, with transfer encodings, nameless or cut-off
  parts, and a part after the end. Also huge plate limits, odd queries, idempotency keys, and
  protocols with unknown or repeated keys.
- Manifests in the styles of R and psql, in UTF-16 or with CR line endings, and a plate map sent as
  a manifest.
- 40 protocols and runs that the version before `skip_wells` saved keep their downloads, get 200 when
  they're sent again, and get the same layouts when they're made afresh. That version refuses newer
  data, and leaves it unharmed.
- Writes that fail at a limit on file size get 507, and lose no acknowledged run. A missing or
  altered log stops the server from starting. A copy of data/, or a link to it, works.
- Two accounts at their quota of 1,000,000 samples, with the longest ids and groups, take about
  600 MB of memory each, and restart in 4 seconds. Deleting one and killing the server at once still
  deletes its manifests. A new account with a deleted one's name has no runs, and a deleted run's
  group was gone from every file in data/ within three minutes.
- 32 uploads of 20,000 samples at once, an upload that takes 45 seconds, and slow downloads of a run
  that's deleted and replaced meanwhile.

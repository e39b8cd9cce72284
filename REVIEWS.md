# Reviews

## 2027-01-07, of 0f1669f

Two bugs, both mild. No run broke a rule in SPEC.md's "Control wells are always…" paragraph, apart
from the stray quotes that README.md already warns of.

### Bugs
1. **With skipped wells, the same group gets more of the rim on every plate.**
   - Input: an `elisa` run with `skip_wells=A3,C4`, and a manifest of `S0` to `S389` in `treated`
     and then `S390` to `S779` in `control`. It takes 10 plates, each with 25 rim wells for samples.
   - Right answer: about 125 of each group on the rim, which the groups would get by trading wells
     on five plates. SPEC.md wants edge effects not to pass for a group difference, and README.md
     opens by saying that a group is shared evenly between the rims and the insides. Further down
     it calls that a best effort, but this bias always goes one way and grows with the run.
   - What it did: 201, with 13 `treated` and 12 `control` on the rim of all 10 plates, so 130 against
     120. With 380 of each and `A3,A5,C4,C6` skipped, it's 130 against 110. The first manifest with
     nothing skipped gets 127 of each. A technician's own shape can show the same bias with nothing
     skipped.
2. **A run that's over the quota for manifests gets 403, and no explanation.**
   - Input: as one technician, upload 257 different one-sample manifests, each padded to about
     4,190,000 bytes by a note.
   - Right answer: 409 for the last, since NOTES.md says that's what a run over its quota gets. The
     quotas on runs and samples do give 409, and say to delete some runs.
   - What it did: 403 `{"error":"over_quota","message":"over_quota"}`.

### For the owner to decide
Each of these was tried.
- **Two large groups keep the same wells on every plate.** With 400 of each under `elisa`, each of
  the 80 sample wells has the same group on all 10 plates, and 370 of each is much the same. So a
  channel that dispenses badly always affects the same group. Should they trade wells between plates?
- **A hyphen and a dash make two groups**, as NOTES.md says. 40 samples of `IL-6` and 40 of `IL–6`
  fill one plate edge to edge, with no warning. Should that be refused, as a clash of capitals is?
- **Ids that look the same are different samples.** `S1` is accepted beside `S1` with a zero-width
  space, and so is `é` typed in both ways. The plate map then seems to have one tube in two wells.
- **The unplaced list is meant for a spreadsheet, which may change its ids.** `007`, `MAR12`, `1E5`
  and the barcode `400638133393` are sent bare, and the `csv` library warns that Excel alters such
  cells. README.md says to import as text only of the plate map. No spreadsheet was run.
- **Stray quotes can still lose samples, if a row is also short.** Under `sample_id,group,note`, the
  rows `S1,a,"frozen`, `S2,a` and `S3,b"` get 201 with one sample. Conversely, a well-formed note of
  `thawed twice`, a line break and `see Ann, Bob, or Cy` is refused. README.md and NOTES.md give both.
- **A blocked channel over a control stops the upload.** Skipping A1 under `elisa` gets 400. That's
  the open question in NOTES.md.

### Tried, with no bug found
- 1,475 random runs, on built-in protocols and random shapes, with skipped wells, plate limits and
  groups at the limit. A checker of my own compared their replies and downloads with the rules.
- Odd manifests, forms, lists of wells, plate limits, names and protocols: line endings, byte-order
  marks, joined files, look-alike text, fields sent twice, and 4 MiB of accents or blank lines.
- A stranger, repeats, 16 uploads to one name at once, paging, and replacing a protocol or deleting
  the account during an upload.
- Four kills during uploads, which lost no acknowledged run. A stored manifest that's cut short or
  altered gets 503. With its log cut in half, the store starts with the earlier runs, and logs that
  it dropped a torn end. A second server on the same data is refused.
- 60 runs that the first version saved keep their downloads, and get 200 when they're sent again.
- The quotas on runs, samples and bytes, and sending a run again at each. 20,000 samples take under
  a second, and eight 160 MB plate maps at once take under two.

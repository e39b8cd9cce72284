# Notes

## Rules that must always hold
1. The blanks, standards and controls are where my protocol puts them, and no sample is ever in
   their wells or in an unused one. A run never goes without one, so its well can't be skipped.
2. No well holds more than one sample.
3. Two samples of one group are never in wells that share an edge.
4. Every sample in my manifest is placed exactly once or listed as unplaced, and never both.
5. No plate has more of one group than its run's `max_of_one_group`. Within that limit, no sample is
   left out if my plates could have held one more, and no plate is wasted. A skipped well isn't room.
6. A saved run never changes, and I can get back the very manifest that it was made from.
7. Nobody else can see or change my runs, or see, use or change my protocols.
8. The reason that I'm given for an unplaced sample is true of my plates.
9. In a new run, each sample's group in the downloads reads as its own row had it, capitals included.
10. Every field and file of an upload is either used or refused.
11. A run follows one version of its protocol on all of its plates, and shows that version for good,
    whatever I do to the protocol during or after the upload.
12. On any shape, samples within `samples_per_plate` and `max_of_one_group` fit on one plate, in
    sample wells alone, with no two of a group sharing an edge.
13. Nothing is put in a well that I skip, on any plate of the run.
14. Skipping wells affects that run alone, and never a protocol or another run.
15. Any unplaced list that has samples, uploaded as a manifest, gives exactly the ids and groups
    that were left out.
16. No run has a sample that was made from a header.

## Other rules
- A run's name, a protocol's name and a control's label are 1 to 64 ASCII letters, digits, `-` or
  `_`, and case counts. So `ELISA` can't be saved or deleted, but it doesn't find `elisa` either.
- My protocols are listed in ASCII order, so capitals come first.
- A refused protocol changes nothing. If it has several faults, any one of them may be reported.
- A protocol's list can't be `null`. A standard may be written as `1.0`, but not as `"1"`.
- A technician can keep 100 protocols. One more gets 409 `conflict`, as does a run that's over any
  quota, with a message that says what to delete.
- A refused upload saves nothing. If it has several faults, any one of them may be reported. A
  browser's file input that was left empty is no file, so it isn't refused.
- Sending the same manifest, protocol, `max_plates` and skipped wells to the same name again gets 200
  and the saved run, unless this version refuses that manifest. The same protocol means the same
  name, wells, standards and labels. The skipped wells may be in any order, and one that was already
  unused counts too. Any other valid upload under that name gets 409, until the run is deleted.
- The same samples, protocol, `max_plates` and skipped wells always get the same layout from one
  version of the service. A saved run keeps its layout, controls and reasons included, even if a
  protocol or the service is changed later, or its manifest would now be refused.
- Any kind of space around a skipped well is ignored, such as a tab or a no-break space. A
  `skip_wells` of spaces alone is blank.
- A manifest may be separated by commas, semicolons, tabs or bars. The heading `Sample ID` is
  `sample_id`. Spaces around a cell and empty rows are ignored, even above the header. A cell that's
  in quotes can't have spaces outside them, and one that isn't can't have a quote.
- One bad row refuses the whole manifest, and the reply names it: an empty id or group, a repeated
  id, a control character, the wrong number of cells, or a second header, as when two files are
  joined. So does a manifest with no samples.
- A row is a second header if it would be a header under any of the four separators. For rule 15's
  sake, a row of three cells that ends in an unplaced list's reason is only read with the file's
  own.
- A row is bad if its id or group has a line break anywhere, even if the row is otherwise empty.
  That's LF, CR, a vertical tab, a form feed, U+0085, U+2028 or U+2029.
- A heading, or a cell of another column, may have several lines if it's in quotes. But a row is bad
  if two of its lines each have enough separators to be a row, since stray quotes or ditto marks may
  have joined them.
- An id or a group loses its `'` marks only if, once it's trimmed, the whole cell is just as the
  unplaced list would write some other text. The limit of 200 bytes and all comparisons apply to the
  text that's read.
- Ids are compared exactly, so replicates need ids of their own.
- Groups that differ only in how an accent was typed, in the kind or number of spaces between words,
  by invisible characters, even between a letter and its accent, in the micro sign against mu, or in
  the kind of dash are one group. A dash is a hyphen, U+2010 to U+2015 or the minus sign U+2212. The
  downloads show a group's first spelling. Headings are compared in the same way but ignore case,
  and a cell with nothing visible in it is empty. Other look-alikes make different groups.
- A manifest is refused if two groups would be one but for their case. As in Unicode's case folding,
  that includes `ß` against `ss` and `ﬁ` against `fi`. The reply names the first row that clashes, the
  row where its group first appeared, and both spellings, which are never logged.
- Wells that only share a corner may hold one group, though that's avoided where there's room.
- As a best effort, each group ends within 2 samples of its share of the rim, and large groups take
  turns in each well. Its share is its placed samples times the fraction of the run's sample wells
  that are on the rim. README.md says where that falls short.
- A run has as few plates as hold every sample, unless the upload sets `max_plates`. So a sample is
  only ever unplaced when the plates are limited.
- Plates are filled evenly, and not one after another. Each has all of the protocol's controls.
- When plates run short, the groups take turns in the manifest's order, so the largest groups lose
  their last samples first.
- The plate map goes down each column in turn (A1, B1, …), and its cells are exact. The unplaced list
  is for a spreadsheet, so a cell that could run as a formula gets a `'` in front.
- An upload is at most 4 MiB, with 20,000 samples and 1,000 columns, and an id or a group is at most
  200 bytes. A technician can keep 10,000 runs, 1,000,000 samples and 1 GiB of manifests.
- If its manifest begins with the unplaced list's header line, an upload may be 16 MiB, which holds
  any list.

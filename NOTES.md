# Notes

## Rules that must always hold
1. The blanks, standards and controls are where my protocol puts them, and no sample is ever in
   their wells or in an unused one. A run never goes without one, so its well can't be skipped.
2. No well holds more than one sample.
3. Two samples of one group are never in wells that share an edge.
4. Every sample in my manifest is placed exactly once or listed as unplaced, and never both. No
   sample is ever made from a header.
5. No plate has more of one group than its run's `max_of_one_group`. On any shape, samples within
   that limit and `samples_per_plate` fit on one plate. So no sample is left out if my plates could
   have held one more within those limits, and no plate is wasted.
6. A saved run never changes, whatever later happens to its protocol or to the service. It follows
   one version of its protocol on all of its plates, even if I change that during the upload. I can
   get back that version, and the very manifest that the run was made from.
7. Nobody else can see or change my runs, or see, use or change my protocols.
8. The reason that I'm given for an unplaced sample is true of my plates.
9. In a new run, each sample's group in the downloads reads as its own row had it, capitals included.
10. Every field and file of an upload is either used or refused.
11. A well that I skip is empty on every plate of that run, and isn't room. Skipping it never affects
    a protocol or another run.
12. Any unplaced list that has samples, uploaded as a manifest, gives exactly the ids and groups
    that were left out.

## Other rules

### Requests
- A name's letters are ASCII, and case counts. So `ELISA` can't be saved or deleted, but it doesn't
  find `elisa` either. My protocols are listed in ASCII order, so capitals come first.
- A refused upload or protocol changes nothing. If it has several faults, any one may be reported.
- A protocol's list can't be `null`. A standard may be written as `1.0`, but not as `"1"`.
- A browser's file input that was left empty is no file, so it isn't refused.
- Any kind of space around a skipped well is ignored, such as a tab or a no-break space. A
  `skip_wells` of spaces alone is blank.
- Sending the same manifest, protocol, `max_plates` and skipped wells to the same name again gets 200
  and the saved run, unless this version refuses that manifest. The same protocol means the same
  name, wells, standards and labels. The skipped wells may be in any order, and one that was already
  unused counts too. Any other valid upload under that name gets 409, until the run is deleted.

### Manifests
- The heading `Sample ID` is `sample_id`. Spaces around a cell and empty rows are ignored, even above
  the header. A cell that's in quotes can't have spaces outside them, and one that isn't can't have
  a quote.
- A manifest with no samples is refused. So is one with a single bad row, which the reply names: an
  empty id or group, a repeated id, a control character, the wrong number of cells, or a second
  header. Ids are compared exactly, so replicates need ids of their own.
- For rule 12's sake, a row of three cells that ends in an unplaced list's reason is a second header
  only if it would be one under the file's own separator.
- A line break in an id or a group makes its row bad, even if the row is otherwise empty. That's LF,
  CR, a vertical tab, a form feed, U+0085, U+2028 or U+2029. A heading or another cell may have
  several lines in quotes, but its row is bad if two lines each have enough separators to be a row,
  since stray quotes or ditto marks may have joined them.
- An id or a group is trimmed before its `'` marks are taken off. The limit of 200 bytes and all
  comparisons apply to the text that's left.
- Groups that differ only in how an accent was typed, in the kind or number of spaces between words,
  by invisible characters, even between a letter and its accent, in the micro sign against mu, or in
  the kind of dash are one group. A dash is a hyphen, U+2010 to U+2015 or the minus sign U+2212. The
  downloads show a group's first spelling. Headings are compared in the same way but ignore case,
  and a cell with nothing visible in it is empty. Other look-alikes make different groups.
- Groups that differ only in case are found by Unicode's case folding, so `ß` clashes with `ss`, and
  `ﬁ` with `fi`. The reply names the first row that clashes, the row where its group first appeared,
  and both spellings, which are never logged.

### Layouts
- The same samples, protocol, `max_plates` and skipped wells always get the same layout from one
  version of the service.
- Wells that only share a corner may hold one group, though that's avoided where there's room.
- Plates are filled evenly, and not one after another.
- When plates run short, the groups take turns in the manifest's order, so the largest groups lose
  their last samples first.

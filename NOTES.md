# Notes

## Open questions
- **Which protocols does the lab use?** The spec names none, and says only that a protocol fixes the
  blanks and standards. Four common layouts are built in (README.md). Check them against the lab's
  own before a robot runs one.
- **What does the robot read?** The plate map is a plain CSV with a row for each well. A robot that
  wants other columns needs another download.
- **How many plates does a run have?** As few as hold every sample, unless the upload sets
  `max_plates`. So a sample is only ever unplaced when the technician limits the plates.
- **Should colleagues see each other's runs?** Manifests can name donors, so for now they can't.
  Anyone who can reach the server may sign up.

## Rules that must always hold
1. The blanks and standards are where my protocol puts them, and no sample is ever in their wells.
2. No well holds more than one sample.
3. Two samples of one group are never in wells that share an edge.
4. Every sample in my manifest is placed exactly once or listed as unplaced, and never both.
5. No sample is left out if my plates could have held one more, and no plate is wasted.
6. A saved run never changes, and I can get back the very manifest that it was made from.
7. Nobody else can see or change my runs.

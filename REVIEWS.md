# Reviews

## 2027-01-07, at 218da69
One bug was found. No overlap, lost deal or panic was seen.

### Bug: an extension goes on waiting after its clash is gone
Run this on a new store:

```text
territory france, germany
use cards
picture fox, owl
first: begin
first: grant exclusive acme of fox to Acme in france, germany for cards from 2027-01-01 through 2027-12-31
first: commit
agent: begin
agent: keep
agent: grant exclusive bonn of fox to Bonn in germany for cards from 2028-01-01 through 2028-12-31
renew: begin
renew: keep
renew: grant exclusive owls of owl to Acme in germany for cards from 2028-01-01 through 2028-12-31
renew: extend acme through 2028-12-31
renew: commit
trim: begin
trim: narrow acme in france
trim: commit
```

**The right answer.** At first `renew` rightly waits for `agent`, over Germany. Once `trim` is
signed, `acme` covers only France, and `agent` holds only Germany. So the extension should be
accepted and `renew` signed, as they are when `trim` comes first. Rule 4 in NOTES.md says "Nobody is
refused or kept waiting over rights that don't clash". NOTES.md also says that a step is tried again
when a deal that it waits for finishes, but that isn't enough to keep rule 4 here.

**What the program did.** It printed `trim: signed` and `renew: still waiting`. The wait lasts
through later runs, though a new deal that gives the very same `extend` is accepted at once. It
leads to worse:

- **A deal is refused for a false deadlock.** Add the line `agent: narrow owls through 2028-06-30`,
  which should be accepted. It got `agent: refused: both deals change owls, and waiting for renew
  would deadlock`, though `renew` needs nothing of `agent`'s.
- **A renewal is dropped.** Leave out both `keep` lines. `renew` should be signed, and got `renew:
  unfinished, and so not signed`.
- **Somebody else's license is extended.** Make `trim`'s step `end acme`. `renew` should then be
  refused, with `there is no license named acme`, but it went on waiting. A second run of the lines
  below then signed it, with exit code 0, and `list` showed Other's one month of `owl` as running
  through 2028-12-31.

  ```text
  new: begin
  new: grant exclusive acme of owl to Other in france for cards from 2027-01-01 through 2027-01-31
  new: commit
  agent: commit
  ```

### For the owner to decide
Each of these was seen. They look deliberate, or are gaps that README.md or NOTES.md names.

1. **Should a waiting step follow a name to a new license?** This happens without the bug too. Deal
   `c` ends `acme`, `n` waits to grant a new `acme` on another picture, and `e` waits to end `acme`.
   Both have a `commit` queued. When `c` is signed, so is `n`, and then `e` ends the new license,
   which didn't exist when its step was given. The exit code is 0.
2. **Should more look-alike names be refused?** The same rights were sold under `fox`, `fox` with a
   Cyrillic `о` and `fox` with a full-width `ｆ`, under `IŞIK` and `ışık`, and under `red-fox` with a
   plain and a non-breaking hyphen. That last can come from pasting out of a contract, and README.md
   only warns of other alphabets.
3. **Should a script with `resume` be safe to run again?** README.md says that a script can be. But
   once its deal is signed, the `resume` line is a mistake, so the run stops with 2 and its later
   deals aren't tried. The ticket for `keep` asked for that mistake.
4. **Should running a script again sign a deal that it refused?** It does, if a later deal of the
   same script freed the rights.
5. **Is it acceptable that some losses give no warning?** With both the log and `tally` cut short,
   or the log replaced by another store's longer one, signed deals are gone and `deals` exits with
   0. An older copy of the folder sells a later deal's rights again.
6. **Is a crowded picture fast enough?** Even a listing pays for comparing all of its licenses. That
   took 23 s for 2,000 licenses on one picture that each list 250 countries, and 13 s for 20,000
   with one country and one use each. An open deal with 2,000 rounds of an exception and an
   extension took 280 MB.

### What else was tried
- 20,000 random runs on 2,000 stores, through the built program, against a separate model that lists
  every right. They had all kinds of step, exceptions, kept deals, reused names, mistakes and 1,707
  deadlocks. All news, exit codes, licenses and saved steps agreed. That model retries a step only
  when the program does, so it doesn't see the bug above.
- 100 rounds of killing two runs at once, with listings alongside. All 3,231 deals that were
  reported as signed were there, and whole.
- A log that's cut short or garbled, and a folder or log that's replaced or overwritten during a
  run. Each gave exit code 3, as did a full disk on standard output.
- A store reached by symbolic and hard links, one inside another, `trees` piped into `run`, and the
  log given as a script.
- Keywords as names, quotes and `#` in a licensee, CR LF, a leap day, and the first and last dates.
- One deal that makes a 75 MB log, 20,000 deals, 10,000 kept deals, a chain of 3,000 waits, 5,000
  renewals of one license and a tree 3,000 deep. No command took more than 7 s.

Power cuts weren't tried.

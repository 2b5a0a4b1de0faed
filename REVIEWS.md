# Reviews
The bug below has since been mended, and so have questions 1, 7 and 9, and the hyphens and
full-width letters of question 2. The owner has decided that the rest stays as it is.

## 2027-01-07, at 218da69
One bug was found. No overlap, lost deal or panic was seen.

### Bug: an extension goes on waiting after its clash is gone
Run this on a new store:

```text
territory france, germany
use cards
picture fox, owl
first: begin
first: grant exclusive acme of fox to Acme in france, germany for cards from 2027-01-01 through 2027-12-31
first: commit
agent: begin
agent: keep
agent: grant exclusive bonn of fox to Bonn in germany for cards from 2028-01-01 through 2028-12-31
renew: begin
renew: keep
renew: grant exclusive owls of owl to Acme in germany for cards from 2028-01-01 through 2028-12-31
renew: extend acme through 2028-12-31
renew: commit
trim: begin
trim: narrow acme in france
trim: commit
```

**The right answer.** At first `renew` rightly waits for `agent`, over Germany. Once `trim` is
signed, `acme` covers only France, and `agent` holds only Germany. So the extension should be
accepted and `renew` signed, as they are when `trim` comes first. Rule 4 in NOTES.md says "Nobody is
refused or kept waiting over rights that don't clash". NOTES.md also says that a step is tried again
when a deal that it waits for finishes, but that isn't enough to keep rule 4 here.

**What the program did.** It printed `trim: signed` and `renew: still waiting`. The wait lasts
through later runs, though a new deal that gives the very same `extend` is accepted at once. It
leads to worse:

- **A deal is refused for a false deadlock.** Add the line `agent: narrow owls through 2028-06-30`,
  which should be accepted. It got `agent: refused: both deals change owls, and waiting for renew
  would deadlock`, though `renew` needs nothing of `agent`'s.
- **A renewal is dropped.** Leave out both `keep` lines. `renew` should be signed, and got `renew:
  unfinished, and so not signed`.
- **Somebody else's license is extended.** Make `trim`'s step `end acme`. `renew` should then be
  refused, with `there is no license named acme`, but it went on waiting. A second run of the lines
  below then signed it, with exit code 0, and `list` showed Other's one month of `owl` as running
  through 2028-12-31.

  ```text
  new: begin
  new: grant exclusive acme of owl to Other in france for cards from 2027-01-01 through 2027-01-31
  new: commit
  agent: commit
  ```

### For the owner to decide
Each of these was seen. They look deliberate, or are gaps that README.md or NOTES.md names.

1. **Should a waiting step follow a name to a new license?** This happens without the bug too. Deal
   `c` ends `acme`, `n` waits to grant a new `acme` on another picture, and `e` waits to end `acme`.
   Both have a `commit` queued. When `c` is signed, so is `n`, and then `e` ends the new license,
   which didn't exist when its step was given. The exit code is 0.
2. **Should more look-alike names be refused?** The same rights were sold under `fox`, `fox` with a
   Cyrillic `о` and `fox` with a full-width `ｆ`, under `IŞIK` and `ışık`, and under `red-fox` with a
   plain and a non-breaking hyphen. That last can come from pasting out of a contract, and README.md
   only warns of other alphabets.
3. **Should a script with `resume` be safe to run again?** README.md says that a script can be. But
   once its deal is signed, the `resume` line is a mistake, so the run stops with 2 and its later
   deals aren't tried. The ticket for `keep` asked for that mistake.
4. **Should running a script again sign a deal that it refused?** It does, if a later deal of the
   same script freed the rights.
5. **Is it acceptable that some losses give no warning?** With both the log and `tally` cut short,
   or the log replaced by another store's longer one, signed deals are gone and `deals` exits with
   0. An older copy of the folder sells a later deal's rights again.
6. **Is a crowded picture fast enough?** Even a listing pays for comparing all of its licenses. That
   took 23 s for 2,000 licenses on one picture that each list 250 countries, and 13 s for 20,000
   with one country and one use each. An open deal with 2,000 rounds of an exception and an
   extension took 280 MB.

### What else was tried
- 20,000 random runs on 2,000 stores, through the built program, against a separate model that lists
  every right. They had all kinds of step, exceptions, kept deals, reused names, mistakes and 1,707
  deadlocks. All news, exit codes, licenses and saved steps agreed. That model retries a step only
  when the program does, so it doesn't see the bug above.
- 100 rounds of killing two runs at once, with listings alongside. All 3,231 deals that were
  reported as signed were there, and whole.
- A log that's cut short or garbled, and a folder or log that's replaced or overwritten during a
  run. Each gave exit code 3, as did a full disk on standard output.
- A store reached by symbolic and hard links, one inside another, `trees` piped into `run`, and the
  log given as a script.
- Keywords as names, quotes and `#` in a licensee, CR LF, a leap day, and the first and last dates.
- One deal that makes a 75 MB log, 20,000 deals, 10,000 kept deals, a chain of 3,000 waits, 5,000
  renewals of one license and a tree 3,000 deep. No command took more than 7 s.

Power cuts weren't tried.

## 2027-01-07, second review, at c66a4b8
No new bug was found. The bug above is still open, and turned up again in random runs.

### For the owner to decide
Each of these was seen. They're numbered on from those above.

7. **Should a deal be refused for a deadlock with a step that would itself be refused?** Run this on
   a new store:

   ```text
   territory france, germany
   use cards
   picture fox, owl
   a: begin
   a: grant exclusive a1 of fox to A in france for cards from 2027-01-01 through 2027-12-31
   b: begin
   b: grant exclusive b1 of owl to B in france for cards from 2027-01-01 through 2027-12-31
   b: grant exclusive b2 of fox to B in france, germany for cards from 2027-01-01 through 2027-12-31
   b: commit
   c: begin
   c: grant exclusive c1 of fox to C in germany for cards from 2027-01-01 through 2027-12-31
   c: commit
   a: grant exclusive a2 of owl to A in france for cards from 2027-01-01 through 2027-12-31
   a: commit
   ```

   `a` is refused because waiting for `b` would deadlock, and then `b` is refused over `c1`, so both
   deals are lost. If `c` comes before `b`, then `a` is signed. This keeps to NOTES.md, since `b2`
   does still clash with `a1`. It has no `extend`, so mending the bug above may not change it.
8. **Should a mistake in a kept deal's line halt it, as a refusal does?** A kept deal granted `x` in
   `europe`, and its next step, `narrow x except in frnace`, stopped the run with 2. `drafts` then
   showed the deal as `open`, and a later run's `commit` signed it with France, and exit code 0.
   NOTES.md allows that, but whoever sits down next sees no sign that a step is missing.
9. **Should an odd line break in a comment be a mistake?** A comment runs on through a lone CR or a
   U+2028, which some editors show as a new line. With one of those between `# not France` and
   `a: narrow x except in france`, the deal was signed with France, and exit code 0. A script that
   has only CRs and begins with a comment does nothing, and exits with 0.
10. **Should there be a way to put a new territory above an old one?** Once `europe` is at the top,
    `territory world` is saved, and `territory europe under world` is a mistake. A later run then
    signed an exclusive license in `world`, though France was already sold.
11. **Should a kept deal be able to let go of rights that it has taken back?** If it grants `europe`
    and narrows that to `germany`, a deal for France waits until it's signed or aborted, which may
    be weeks. NOTES.md asks for that.
12. **Are licenses that list many countries fast enough?** These inputs are far larger than one
    illustrator's.
    - README.md says that a store opens in several seconds with a license that's been narrowed 5,000
      times. With each narrowing taking out one use in one country, `list` took 4 s if the license
      is `in world`, but 55 s if it lists 250 countries.
    - `list` took 36 s for 301 licenses. One was exclusive, with a dated exception for each of 250
      countries and 200 uses, and one for all of 2027. The others listed all of those, for 2027.
    - A grant that lists 250 countries waited for 250 deals, which were aborted one by one. That
      took 2 s, but 32 s with 4,000 towns in the tree. With 40,000, it was stopped after 200 s.

### What else was tried
- 48,110 checks of waiting steps, on 600 random stores. Each rebuilt the store from what `trees`,
  `list` and `drafts` printed, and gave the step afresh. The licenses always came back the same, and
  only an `extend` was ever waiting when it would have been accepted.
- 2,285 runs of a negotiation of kept deals under `strace`, set to give a kill, an I/O error or a
  full disk at each open, read, write, sync, resize or lock in turn. That stopped 999 of them. Each
  was followed by a run with another such fault. Every store then opened, with its deals whole and
  all that had been reported.
- 4,940 cuts, flipped bits and overwrites in the two files of a log that had been through kills.
  Each store kept all its licenses, or was refused and left as it was.
- 500 random stores made by five earlier builds, back to 1dc4670. All listed the same, and took an
  extension. The earlier build then refused the store, and lost nothing from it.
- 4,800 runs and 1,600 listings, 16 at a time, racing to make and fill new stores. No run failed, no
  deal was lost, and no store was called damaged.
- Ctrl-C, a hang-up and other signals in the middle of a line, closed standard streams, scripts from
  pipes, byte-order marks, UTF-16, odd paths for the store, and a folder that has the user's own
  `tally` or `deals.0`, which were left alone.

Power cuts weren't tried.

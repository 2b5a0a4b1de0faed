# Notes

## Open questions
None.

## Rules that must always hold
1. No signed exclusive license shares a picture, place, use and day with another signed license.
2. A step that clashes with an unfinished deal waits for that deal's outcome. It's refused instead
   only if waiting would deadlock, and deals never wait for each other in a circle.
3. Rights that a deal is giving up stay unavailable to other deals until it's signed.
4. Nobody is refused or kept waiting over rights that don't clash, and a clash always names a place,
   a use and a day that both licenses really cover.
5. A deal is signed whole or not at all. One that isn't signed changes nothing, not even the last
   day of a license that it extended.
6. Whatever has been reported about a signed or kept deal survives a kill or a power cut. Nobody
   else gets the rights that a kept deal holds, and once it's signed or aborted, it never comes
   back.
7. A store whose log has lost a record that its tally counts is refused, and a crash never makes a
   sound store look like that.
8. No declaration adds a picture, territory or use whose name is too like another of its kind.
   "Spelling", below, says which are.
9. Every store that an earlier build opened still opens, with the same licenses.
10. A script that runs to its end exits with 0 exactly if no deal was refused or left unfinished,
    and no step was skipped because of a refusal. A kept deal doesn't count as unfinished.
11. Where every deal is kept, stopping between two lines and going on in a new run changes no step's
    answer.
12. A kept deal that's been refused is never signed without a `resume`.
13. An extension changes nothing about a license but its last day, and only ever makes that later.
14. After a signing, nobody is left waiting over a clash that's gone, or with a step that must be
    refused, apart from the two exceptions under "Waits", below. That holds after a kill too, and a
    wait that the signing doesn't affect prints nothing.
15. A step never changes a license that another deal granted after the step was given.

## Other rules
### Rights
- A territory's or a use's listed parts aren't all of it. If the tree lists only France and Germany
  under Europe, "Europe except France and Germany" still covers the rest of Europe, and two such
  licenses clash. Otherwise adding Spain later would make signed licenses overlap.
- A clash names a place and a use that have no listed parts, if the two licenses share any such.
  Otherwise it says, for example, "the rest of europe".
- One licensee can't hold overlapping licenses if one is exclusive, even within one deal.
- While another deal is changing a signed license, a step is refused at once if it needs a right
  that the license has either way. It waits if it needs only what's being given up or added.
- A deal holds all that it has granted, extended or given up until it finishes, even rights that it
  added and then took back. It may use what it's giving up in a new license, or in an extension. If
  it narrows a license and then extends it, it holds the added days only for what the license had
  left.
- An extension leaves exceptions as they are, so one with a last day still stops there. It's
  accepted even if they take out all of the days that it adds. If its day isn't after the license's
  last day, it's refused, and the refusal gives that day.
- A grant that covers nothing is refused, and so is a narrowing that leaves nothing or moves a bound
  outward. When no rights clash, a refusal names just the license.
- Days run from 0000-01-01 through 9999-12-31, which is how to write "forever". The clock plays no
  part, so past days can be licensed.

### Waits
- One deal at a time may change a license, and others wait for it.
- A waiting step holds nothing, so a later deal can take rights that it wants.
- A waiting step is tried again when a deal that it waits for finishes. So it is when any signing
  leaves it no clash at all with one of those deals, or takes the name or any of the rights that it
  asks for. It may then be accepted, wait again or be refused. Another deal's change to a license
  that it extends doesn't count until that's signed.
- The first exception to rule 14 is a step whose rights are signed away while another deal is
  changing a license of its name. It waits for that deal first, as a new step would. If it's already
  waiting only for that deal, it isn't tried until that finishes.
- The second is a step that waits for days that a deal is giving up. It goes on waiting if that deal
  extends the license over them again, since it could still give them up.
- Of the steps that can go on, the one that was given earliest goes first, across runs.
- In a deadlock, the deal that's refused is the one whose wait would close the circle.
- `abort`, `keep` and `resume` act at once, and never queue behind a waiting step or its `commit`.

### Kept deals
- A kept deal that's refused still has its holds, and those who wait for it. `keep` prints `kept`
  for it, and doesn't resume it. Neither that, nor resuming or aborting it, makes the run exit with
  1.
- `resume` is a mistake, "nothing to resume", for any name but that of a kept deal that's refused.
- When a script ends, the open deals that aren't kept are dropped together, and none of those is
  signed. Then the kept deals that waited for them try again, and may be. Last, each one that's
  still waiting says so, if any of the script's lines begins with its name.
- Whichever run wakes a kept deal prints its news. After a kill or a mistake, that's before the next
  run's first line, even if its script is empty. So it is for a needless wait that an older build
  saved. Until then, `drafts` may show a wait for a deal that's gone, or over a clash that is.
- A kill or a failed write can come after a kept deal's step is saved and before it's printed. No
  later run prints it, but `drafts` shows it.
- `drafts` writes an exception that takes out everything as `except from 0000-01-01`.

### Names of deals and licenses
- A deal's name can begin a new deal once it's aborted, or refused without having been kept.
- A license's name is unique across all pictures, and is free again once its end is signed. A grant
  whose name is in use waits for a deal whose outcome could free it, or else is refused.
- Under rule 15, a `narrow`, `extend` or `end` is refused in its turn, with
  `there is no license named …`. A grant counts from when it's accepted, even if it isn't signed and
  no license had the name before. A line that's given afresh means the new license, and a deal can
  always change its own.

### Spelling
- Names are case-sensitive, and consist of letters, digits, `-`, `_`, `.`, `/` and characters
  outside ASCII. A licensee can be any printable text.
- Spellings of a picture, place or use are the same name if they differ only in how accents are
  encoded, in invisible characters or in spaces at their ends. It's printed as it was first
  declared.
- Two names are too alike if they'd be the same once capitals are ignored, U+2010 to U+2015 and
  U+2212 count as `-`, and the full-width forms U+FF01 to U+FF5E count as ASCII. No other dash
  counts. Capitals are compared by Unicode's full case folding, which is the same for all languages.
  So `STRASSE` meets `Straße`, but `ete` doesn't meet `été`, nor Turkish `IŞIK` meet `ışık`.
- The mistake names the first name that differs only in capitals, or else the first that's too
  alike. An unknown parent or a moved name is reported before either.

### Scripts
- Declarations belong to no deal, and are saved at once. One can be repeated, but nothing can be
  moved or removed.
- A step for a deal that isn't open is a mistake. Nothing in a line with a mistake is carried out,
  and the deals that aren't kept are dropped.
- Lines end with LF or CR LF. It's a mistake for a comment to go on after a CR, U+000B, U+000C,
  U+0085, U+2028 or U+2029, which some editors show as a new line.

### The disk
- After a crash, a run on a store with kept deals exits with 3 while the disk is too full to make
  the log safe again.
- A listing that's made while a run is going may show a deal before it's safe from a power cut, or
  one whose write then fails. After a kill, a listing first syncs what the run left behind.
- A listing never writes to the store. So if a commit's sync fails and the run can't take its record
  back, a listing shows that deal, and a power cut can undo it until the next run.

### Older builds
- An older store may have two spellings of the same name, or names that are too alike. They stay
  separate, and each can be used and declared again, but no more like them can be added.
- A store from before there were tallies gets one at its next run.
- An older build didn't save when a signed grant had been accepted. So a step that it saved is
  refused under rule 15 if it signed a license of that name after saving the step. The deal can be
  resumed, and the step given again.
- A build refuses a store that has records from a later one. That's a tally for a build from before
  tallies, a kept deal for one from before `keep`, and an extension for one from before `extend`.
  For one from before rules 14 and 15, it's any signing, or a kept deal's wait that was ended by
  rule 14.

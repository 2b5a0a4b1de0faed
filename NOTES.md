# Notes

## Open questions
None.

## Rules that must always hold
1. No signed exclusive license shares a picture, place, use and day with another signed license.
2. A step that clashes with an unfinished deal waits for that deal's outcome. It's refused instead
   only if waiting would deadlock, and deals never wait for each other in a circle.
3. Rights that a deal is giving up stay unavailable to other deals until it's signed.
4. Nobody is refused or kept waiting over rights that don't clash, and a clash always names a place,
   a use and a day that both licenses really cover.
5. A deal is signed whole or not at all, and one that isn't signed changes nothing.
6. Once a deal is reported as signed, it survives a kill or a power cut.
7. A store whose log has lost a record that its tally counts is refused, and a crash never makes a
   sound store look like that.
8. No declaration adds a picture, territory or use whose name differs from another of its kind only
   in capitals, or in the dashes and full-width forms that README.md lists.
9. Every store that an earlier build opened still opens, with the same licenses.
10. A script that runs to its end exits with 0 exactly if no deal was refused or left unfinished,
    and no step was skipped because of a refusal. A kept deal doesn't count as unfinished.
11. Where every deal is kept, stopping between two lines and going on in a new run changes no step's
    answer.
12. Whatever has been reported about a kept deal survives a kill or a power cut: nobody else gets
    the rights that it holds, and once signed or aborted, it never comes back.
13. A kept deal that's been refused is never signed without a `resume`.
14. An extension changes nothing about a license but its last day, and only ever makes that later.
15. An extension whose deal isn't signed leaves the license as it was.
16. After a signing, nobody is left waiting over a clash that's gone, or with a step that must be
    refused. That holds after a kill too, and a wait that the signing doesn't affect prints nothing.
17. A step never changes a license that another deal granted after the step was given.

## Other rules
- A territory's or a use's listed parts aren't all of it. If the tree lists only France and Germany
  under Europe, "Europe except France and Germany" still covers the rest of Europe, and two such
  licenses clash. Otherwise adding Spain later would make signed licenses overlap.
- A refusal ends the whole deal, or its `commit` would sign half a bargain. A kept deal stays open
  instead, with its holds and those who wait for it, and skips its steps until it's resumed.
- `keep` and `resume` act at once, as `abort` does. `keep` doesn't resume a refused kept deal, and
  prints `kept` for it. Neither that, nor resuming or aborting it, makes the run exit with 1.
- `resume` has the same mistake, "nothing to resume", for a name that isn't open at all.
- One licensee can't hold overlapping licenses if one is exclusive, even within one deal.
- A step that clashes with a signed license that an unfinished deal is narrowing is refused at once
  if it needs any right that the license keeps. It waits only if all it needs is being given up.
- The days that an extension adds are checked as a grant is, by rules 1 to 4. So it's refused if
  they clash with a signed license or one of its own deal's, and waits if another deal holds them.
- Until an extension is signed, a step that clashes only with the days that it adds waits for it.
  One that needs a right that the license has either way is refused at once.
- An extension is accepted even if exceptions take out all of the days that it adds.
- When no rights clash, a refusal names just the license. That's so for a name that's taken or
  unknown, a narrowing that widens or leaves nothing, and a deadlock between deals that change the
  same license. An extension that isn't later also names the license's last day.
- Only a kept deal's refusal is saved. So running a script again can sign a deal that it refused the
  first time, if the rights have become free since, even through a later deal of the same script.
- A deal holds all that it has granted, extended or given up until it finishes, even rights that it
  added and then took back. It may use what it's giving up in a new license, or in an extension.
- A deal that narrows a license and then extends it holds the added days only for the places and
  uses that the license had left.
- One deal at a time may change a license, and others wait for it.
- A license's name is unique across all pictures, and is free again once its end is signed.
- A `narrow`, `extend` or `end` is refused in its turn, with `there is no license named …`, if
  another deal's grant of that name was accepted after the line was given, whether or not it's been
  signed. That's so even if no license had the name before. A line that's given afresh means the new
  license, and a deal can always change what it has granted itself.
- An older build didn't save when a signed grant had been accepted. So a step that it saved is
  refused in that way if it signed a license of that name after saving the step. The deal can be
  resumed, and the step given again.
- A deal's name can begin a new deal once it's aborted, or refused without having been kept.
- A waiting step holds nothing, so a later deal can take rights that it wants. It's tried again
  each time that a deal it waits for finishes, and may then wait again or be refused.
- It's also tried again when a signing leaves it no clash with one of the deals that it waits for.
  If it still clashes with each of them, even over other rights than were named, nothing is printed.
  Another deal's change to the license that it extends doesn't count until that's signed.
- And it's tried again when a signing takes the name or any of the rights that it asks for. It's
  then refused, unless another deal is changing a license of its name. It waits for that deal first,
  as a new step would, and a step that's waiting only for that deal isn't tried until it finishes.
- A step that waits for days that a deal is giving up goes on waiting if that deal extends the
  license over them again, since it could still give them up.
- Of the steps that can go on, the one that was given earliest goes first, across runs.
- In a deadlock, the deal that's refused is the one whose wait would close the circle.
- `abort` takes effect at once, even if the deal is waiting with a `commit` in its queue.
- When a script ends, the open deals that aren't kept are dropped together, and none of those is
  signed. Then the kept deals that waited for them try again, and may be.
- A script has named a deal, for `still waiting`, if any of its lines begins with that name, even a
  line that printed nothing.
- A mistake in a line stops the run and drops the deals that aren't kept. That includes an
  undeclared name, and a step for a deal that isn't open. What was already signed stays. A kept deal
  stays as it was before that line, and isn't refused.
- After a kill or a mistake, kept deals go on before the next run's first line, even if its script
  is empty. So do saved waits that are no longer needed, which an older build may have left. Until
  then, `drafts` may show a wait for a deal that's gone, or over a clash that is.
- A kill or a failed write can come after a kept deal's step is saved and before it's printed. No
  later run prints it, but `drafts` shows it.
- `drafts` writes an exception that takes out everything as `except from 0000-01-01`.
- Declarations belong to no deal, and are saved at once. One can be repeated, but nothing can be
  moved or removed.
- A clash names a place and a use that have no listed parts, if the two licenses share any such.
  Otherwise it says, for example, "the rest of europe".
- Names are case-sensitive, and consist of letters, digits, `-`, `_`, `.`, `/` and characters
  outside ASCII. A licensee can be any printable text.
- Names of a picture, place or use that differ only in how accents are encoded, in invisible
  characters or in spaces at their ends are one name, which is printed as it was first declared. If
  an older store already has two such names, they stay separate.
- Capitals are compared by Unicode's full case folding, on top of that rule. So `STRASSE` meets
  `Straße`, and `ete` doesn't meet `été`. The folding is the same for all languages, so Turkish
  `IŞIK` doesn't meet `ışık`.
- If an older store has names that rule 8 would refuse, they stay separate, and each can be used and
  declared again. A third is refused. The message names the first that differs from it only in
  capitals, or else the first that looks like it.
- If a declaration also has an unknown parent or would move a name, that's the mistake that's
  reported, and not its likeness to another name.
- Days run from 0000-01-01 through 9999-12-31, which is how to write "forever". The clock plays no
  part: past days can be licensed, and `end` removes a license with its past days. To stop one after
  a day, narrow it `through` that day.
- A log that has lost signed deals, or news of kept ones, is an error for every command, even a
  listing, until the user restores the store or empties its tally.
- The tally isn't synced. So if the disk damages the last signed deals or kept steps, and a power
  cut has kept them out of the tally, they're dropped, and a listing gives no warning.
- After a crash, a run on a store with kept deals exits with 3 while the disk is too full to make
  the log safe again.
- Only the account that made a store can read its log, until the files' modes are changed.
- Once a run has given a store its tally, a build from before there were tallies refuses the store.
  Once a deal has been kept, so does a build from before `keep`, and once an extension has been
  saved, so does one from before `extend`. A build from before rules 16 and 17 refuses it once a
  later one has signed a deal, or has ended a kept deal's wait by rule 16.
- A listing that's made while a run is going may show a deal before it's safe from a power cut, or
  one whose write then fails. After a kill, a listing first syncs what the run left behind.
- A listing never writes to the store. So if a commit's sync fails and the run can't take its record
  back, a listing shows that deal, and a power cut can undo it until the next run.

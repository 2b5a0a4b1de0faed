# Notes

## Open questions
None.

## Rules that must always hold
1. No signed exclusive license shares a picture, place, use and day with another signed license.
2. A step that clashes with an unfinished deal waits for that deal's outcome. It's refused instead
   only if waiting would deadlock, and deals never wait for each other in a circle.
3. Rights that a deal is giving up stay unavailable to other deals until it's signed.
4. Nobody is refused or kept waiting over rights that don't clash, and a clash always names a place,
   a use and a day that both licenses really cover.
5. A deal is signed whole or not at all, and one that isn't signed changes nothing.
6. Once a deal is reported as signed, it survives a kill or a power cut.
7. A store whose log has lost a record that its tally counts is refused, and a crash never makes a
   sound store look like that.
8. No declaration adds a picture, territory or use whose name differs only in capitals from another
   of its kind.
9. Every store that an earlier build opened still opens, with the same licenses.
10. A script that runs to its end exits with 0 exactly if no deal was refused or left unfinished.

## Other rules
- A territory's or a use's listed parts aren't all of it. If the tree lists only France and Germany
  under Europe, "Europe except France and Germany" still covers the rest of Europe, and two such
  licenses clash. Otherwise adding Spain later would make signed licenses overlap.
- A refusal ends the whole deal, or its `commit` would sign half a bargain.
- One licensee can't hold overlapping licenses if one is exclusive, even within one deal.
- A step that clashes with a signed license that an unfinished deal is narrowing is refused at once
  if it needs any right that the license keeps. It waits only if all it needs is being given up.
- When no rights clash, a refusal names just the license. That's so for a name that's taken or
  unknown, a narrowing that widens or leaves nothing, and a deadlock between deals that change the
  same license.
- Refusals aren't saved. So running a script again can sign a deal that it refused the first time,
  if the rights have become free since, even through a later deal of the same script.
- A deal holds all that it has granted or given up until it finishes, even rights that it granted
  and then took back. It may grant again what it's giving up, under a new license name.
- One deal at a time may change a license, and others wait for it.
- A license's name is unique across all pictures, and is free again once its end is signed.
- A refused or aborted deal's name can begin a new deal.
- A waiting step holds nothing, so a later deal can take rights that it wants. It's tried again
  each time that a deal it waits for finishes, and may then wait again or be refused.
- Of the steps that can go on, the earliest in the script goes first.
- In a deadlock, the deal that's refused is the one whose wait would close the circle.
- `abort` takes effect at once, even if the deal is waiting with a `commit` in its queue.
- When a script ends, all of its open deals are dropped together, and none that was waiting is signed.
- A mistake in a line stops the run and drops the open deals. That includes an undeclared name, and
  a step for a deal that isn't open. What was already signed stays.
- Declarations belong to no deal, and are saved at once. One can be repeated, but nothing can be
  moved or removed.
- A clash names a place and a use that have no listed parts, if the two licenses share any such.
  Otherwise it says, for example, "the rest of europe".
- Names are case-sensitive, and consist of letters, digits, `-`, `_`, `.`, `/` and characters outside
  ASCII. A licensee can be any printable text.
- Names of a picture, place or use that differ only in how accents are encoded, in invisible
  characters or in spaces at their ends are one name, which is printed as it was first declared. If
  an older store already has two such names, they stay separate.
- Capitals are compared by Unicode's full case folding, on top of that rule. So `STRASSE` meets
  `Straße`, and `ete` doesn't meet `été`. The folding is the same for all languages, so Turkish
  `IŞIK` doesn't meet `ışık`.
- If an older store has names that differ only in capitals, they stay separate, and each can be used
  and declared again. A third is refused, and the message names the one that was declared first.
- If a declaration also has an unknown parent or would move a name, that's the mistake that's
  reported, and not its capitals.
- Days run from 0000-01-01 through 9999-12-31, which is how to write "forever". The clock plays no
  part: past days can be licensed, and `end` removes a license with its past days. To stop one after
  a day, narrow it `through` that day.
- A log that has lost signed deals is an error for every command, even a listing, until the user
  restores the store or empties its tally.
- A commit doesn't sync the tally. So if the disk damages the last signed deals and a power cut has
  kept them out of the tally, they're dropped, and a listing gives no warning.
- Only the account that made a store can read its log, until the files' modes are changed.
- Once a run has given a store its tally, a build from before there were tallies refuses the store.
- A listing that's made while a run is going may show a deal before it's safe from a power cut, or
  one whose write then fails. After a kill, a listing first syncs what the run left behind.
- A listing never writes to the store. So if a commit's sync fails and the run can't take its record
  back, a listing shows that deal, and a power cut can undo it until the next run.

# rights

A transactional store of artwork licenses. Several deals can be in draft at once, and none can be
signed with rights that overlap an exclusive license. Each step of a deal is accepted, waits for
another deal, or is refused with a place, a use and a day that clash. Signed deals survive a kill or
a power cut, and so do open deals that are kept.

    stet build -o tmp/rights
    tmp/rights run tmp/store examples/fox.rights

```text
agent: accepted grant acme
mine: accepted grant paris
mine: waits for agent: berlin clashes with acme over fox for cards in germany on 2027-06-01
agent: signed
mine: refused: berlin clashes with acme over fox for cards in germany on 2027-06-01
mine: skipped commit
buyback: accepted narrow acme
retry: waits for buyback: berlin clashes with acme over fox for cards in germany on 2027-06-01
buyback: signed
retry: accepted grant berlin
retry: signed
```

| Command | What it does |
|-|-|
| `rights run STORE [SCRIPT]` | Runs a script, or standard input as it arrives. Makes the folder STORE if it's missing |
| `rights list STORE` | Prints the signed licenses |
| `rights drafts STORE` | Prints the kept deals, with their steps |
| `rights deals STORE` | Prints the names of the signed deals, oldest first |
| `rights trees STORE` | Prints the territories, uses and pictures |

The exit code is 1 if a deal was refused or left unfinished, or a step was skipped because of a
refusal. It's 2 for a mistake in the script or the command line, and 3 if a file can't be used. Runs
on one store take turns. The other commands never wait.

Only the account that made a store can read it, until its files' modes are changed.

## Scripts
A script interleaves the steps of any number of deals, one to a line. Words are quoted as in a
shell, and `#` begins a comment. Lines end with LF or CR LF. It's a mistake for a comment to go on
after a CR, U+000B, U+000C, U+0085, U+2028 or U+2029, which some editors show as a new line, and
nothing in that line is carried out.

```text
territory NAMES [under PARENT]
use NAMES [under PARENT]
picture NAMES

DEAL: begin
DEAL: grant exclusive|nonexclusive LICENSE of PICTURE to LICENSEE BOUNDS [except BOUNDS]...
DEAL: narrow LICENSE [BOUNDS] [except BOUNDS]...
DEAL: extend LICENSE through DATE
DEAL: end LICENSE
DEAL: commit
DEAL: abort
DEAL: keep
DEAL: resume
```

NAMES have commas between them. BOUNDS are `in TERRITORIES`, `for USES`, `from 2027-01-01` and
`through 2027-12-31`, in any order. A territory or a use takes in all that's under it, and a span
includes both of its days.

- It's a mistake to declare a new picture, territory or use whose name differs only in capitals from
  another of its kind, such as `Fox` after `fox`. Nothing in that line is saved. So it is if the
  name looks too much like another, once U+2010 to U+2015 and U+2212 count as `-`, the full-width
  forms U+FF01 to U+FF5E count as ASCII, and capitals are ignored.
- No other look-alikes are caught. `fox` with a Cyrillic `о` is another picture, and can be sold
  again, and so is `red-fox` with any other kind of dash.
- A grant needs all four bounds.
- An exception takes out what matches all of its bounds. So `except in france for cards` takes out
  only French cards, and `except in france except for cards` takes out all of both.
- `narrow` moves the bounds that it gives inward, and adds its exceptions to the earlier ones.
- `extend` moves a license's last day later, and changes nothing else. So an exception with no last
  day carries on, and one with a last day still stops there. It's refused if DATE isn't after the
  last day. If the added days clash with another license, it waits or is refused, as a grant would.
- While a step waits, the script goes on, and that deal's later steps queue behind it. The step is
  tried again when a deal that it waits for finishes. So it is when any signing removes its clash
  with one of those deals, or means that it must be refused.
- A `narrow`, `extend` or `end` never applies to a license that another deal granted after that line
  was given. It's refused with `there is no license named …`, and can be given afresh.
- A refusal ends the whole deal, unless it's kept, and its other steps are skipped.
- After a kill or a failed write, `rights deals` says what was signed, and `rights drafts` what's
  kept. If the disk failed, run an empty script first, so that a power cut can't change the answer.
- A script can be run again, since a deal that has a signed deal's name is refused. One that was
  refused is tried afresh, and may be signed this time. But `begin` is a mistake for a deal that's
  still kept, so go on with that one from where `rights drafts` says it is.

## A negotiation over several runs
`keep` saves a deal until it's signed or aborted. On Monday, the agent promises Germany:

```console
$ rights run store <<END
territory france, germany
use cards
picture fox
agent: begin
agent: keep
agent: grant exclusive acme of fox to Acme in germany for cards from 2027-01-01 through 2027-12-31
END
agent: kept
agent: accepted grant acme
```

On Tuesday, the illustrator can sell France, but has to wait for Germany:

```console
$ rights run store <<END
mine: begin
mine: keep
mine: grant exclusive paris of fox to Paris in france for cards from 2027-06-01 through 2027-12-31
mine: grant exclusive bonn of fox to Bonn in germany for cards from 2027-06-01 through 2027-12-31
mine: commit
END
mine: kept
mine: accepted grant paris
mine: waits for agent: bonn clashes with acme over fox for cards in germany on 2027-06-01
mine: still waiting
$ rights drafts store
agent: open
agent: accepted grant exclusive acme of fox to Acme in germany for cards from 2027-01-01 through 2027-12-31
mine: waits for agent
mine: accepted grant exclusive paris of fox to Paris in france for cards from 2027-06-01 through 2027-12-31
mine: pending grant exclusive bonn of fox to Bonn in germany for cards from 2027-06-01 through 2027-12-31
mine: pending commit
```

On Wednesday he signs, which refuses her step. She still holds France, and signs that on Thursday:

```console
$ echo 'agent: commit' | rights run store
agent: signed
mine: refused: bonn clashes with acme over fox for cards in germany on 2027-06-01
mine: skipped commit
$ printf 'mine: resume\nmine: commit\n' | rights run store
mine: resumed
mine: signed
```

- `keep` acts at once, even while the deal waits. Neither a script's end, a mistake nor a kill drops
  a kept deal, and it doesn't count as unfinished.
- After a refusal, a kept deal's steps are skipped, in every run, until `resume`. Then it goes on
  without the refused and skipped steps. `abort` ends it instead.
- Whichever run wakes a kept deal prints its news. That can be after the script's last line, when
  the deals that aren't kept are dropped, or before its first, if the last run ended in a kill or a
  mistake, or an older build left a wait that's no longer needed.

NOTES.md has the finer rules.

## How it works
Declarations and signed deals go in a write-ahead log, `deals.0` and `deals.1`, with one synced
record for each deal. A kept deal also has one for when it's kept, and one for each later step or
answer. Other drafts are only in memory. Opening the store replays the signed deals, and then those
that are still kept, through the same checks as a new deal, so a log that would make rights overlap
is refused. Like names aren't checked then, since an older store may have both `fox` and `Fox`.

In src/, `scope` intersects rights, `picture` holds them for deals, `register` covers all pictures,
`waits` finds deadlocks, `engine` schedules the steps, `draft` is what's saved of a kept deal,
`store` saves it all and `tally` counts what's saved. `rules` says what the answer to each step has
to be, for the claims.

The log keeps the whole history, and a grant is compared with the other licenses on its picture. A
store of 100,000 licenses on 1,000 pictures opens in about half a second, and one of 20,000 on a
single picture in several seconds. So does one with a license that's been narrowed 5,000 times.
Each step of a kept deal waits for the disk, so it's quicker to keep a very long one at its end. An
open deal holds a copy of a license, with its exceptions, for each time that it has extended it.
Each signing is compared with every waiting step, which takes about 0.3 ms if there are 5,000.

## Damage
Each record has a checksum, and the size of the file `tally` says how many records the log must
have. If one of them is garbled or missing, as in a log that was cut short, every command exits with
3 and leaves the log as it is. The same goes for a store that has lost a file. Restore the whole
folder from a backup. If there's none, put an empty file in place of the missing one, and the rest
is checked as usual. If the log has only lost its end, an empty `tally` accepts that loss.

Make backups while no run is going, or the copy's tally may be ahead of its log.

These aren't noticed:
- A folder that's put back, whole, to an earlier state, or a log that's replaced by a sound one with
  at least as many records.
- A log that has lost its end, if `tally` was cut short too.
- A log that has lost its end, and has neither a `tally` nor its record that one was made. That's
  the first record, except in a store from before there were tallies, which gets both at its next
  run.
- Damage to the last records, if a crash kept them out of the tally and there's been no run since.
  They look like a write that the crash cut short, and are dropped. After a power cut, that can
  include deals that were reported as signed, and news of kept deals, since the tally isn't synced.

## What's proved
The proofs cover what happens within one run, and don't rule out an internal error that stops it.
Reading a script, choosing when each step runs, printing its answer and reading the store back are
only tested.

- **No overlap.** No signed exclusive license shares a picture, place, use and day with another.
  That covers places and uses that are added later: a new one is inside its parent, and none moves.
- **Like names.** No command adds a picture, territory or use whose name is too like another of its
  kind. A declaration is refused only for that, for an unknown parent or for moving a name, and then
  adds nothing. Which spellings are too alike, by capitals, dashes or width, is only tested.
- **Each step's answer.** Each time that a step is tried, it gets this answer, judged against all
  licenses as they are at that moment:
  - A grant is refused if it covers nothing. If its name is in use, it waits for a deal whose
    outcome could free that name, or else is refused.
  - A narrowing, an extension or an end is refused if its license counts as granted after the step
    was given, unless its own deal holds that license. The rest of these are for all other steps.
  - An extension waits for a deal that's changing the same license. Otherwise it's refused if
    there's no such license, or if its day isn't after the last day, which the refusal gives.
  - Any other grant or extension is refused if it clashes with its own deal's other licenses, or
    with rights that are signed and aren't being given up. Days that another deal is adding don't
    count as signed. Otherwise it waits for exactly those deals that hold rights that it needs, and
    if none does, it's accepted.
  - A narrowing or an end waits for a deal that's changing the same license. Otherwise it's
    accepted, unless there's no such license, or it would move a bound outward or narrow it to
    nothing.
  - An accepted narrowing gives up just the rights that it asks to.
  - An accepted extension moves the last day to the later one that it asks for, and changes nothing
    else about the license as its deal had left it.
- **Deadlock.** A step that has to wait is refused instead exactly when its wait would close a
  circle of waiting deals. No deal is left waiting for one that has finished. When a wait is looked
  at again, it's never left in place if its step would be accepted. That a signing has all the
  right waits looked at, and ends just those that it should, is only tested.
- **Reused names.** When a grant is accepted, it counts as later than every step that other deals
  have waiting or queued. That it goes on counting so, in that run and the next, and that it doesn't
  for a line that's given afterwards, are only tested.
- **Clashes.** A clash names a license that's really signed or held when the step is tried, and a
  place, a use and a day that both licenses cover.
- **Holds.** A deal holds all that it has granted, has extended or is giving up for as long as it's
  open, and nothing once it's signed, aborted or dropped, or refused without being kept.
- **Kept deals.** A kept deal stays open until it's signed or aborted. A refusal doesn't change what
  it holds, or who waits for it. It then stays refused, and can't be signed, until `resume` or
  `abort`. A deal that's read back from the store as refused is still refused.
- **Whole deals.** A commit signs all of the deal's accepted changes, on every picture, and changes
  no other license. A command that reports no signing changes no signed license. So an extension
  whose deal isn't signed leaves the license as it was.
- **Saving.** A deal's changes are in the log before it's reported as signed. So is a kept deal's
  abort, and each of its steps that's accepted, waits or is refused. Saving `keep` itself, `resume`
  and the steps that queue behind a wait is only tested.
- **Listing.** Once the store has been read back, `list` gets every signed license and no other.
- **Exit code.** A script that runs to its end gives 0 exactly if it reported no refusal, no
  unfinished deal, and no step as skipped for want of a `resume`. The unfinished deals are just the
  open ones that aren't kept. That each such skip is reported, and that the program really exits
  with this code, are only tested.

## What's only tested
- Scheduling: that each step is run, in its turn, that a wait lasts until a deal that it's for
  finishes or a signing removes its clash or dooms its step, that the woken deal tries again, that
  all of a command's news is passed on, and the rules for deals' names. A plain model checks these,
  and every decision, on random concurrent deals. Their trees grow, they reuse names, and they go on
  in a store that's opened again.
- That kept deals come back as they were, with their steps, holds, waits and turns, and never once
  they're signed or aborted. Random scripts give the same answers with a new run between any two
  lines where all deals are kept, and their stores open after a crash at any record.
- That a clash names a place and a use with no listed parts, where it can.
- That the log replays to the same licenses, and that signed and kept deals stay whole through
  simulated kills, power cuts and disk faults, real kills, and two runs at once. Syncing is left to
  the library's log.
- That damage is noticed, on a real log that's cut, zeroed or changed at each of its bytes, and that
  a crash doesn't make a sound store look damaged.
- That the log gets the declarations too, and no deal that wasn't signed or kept.
- That an older store still opens if it has names that are too alike, and what becomes of the waits
  and steps that an older build saved.
- Reading scripts, including line breaks in comments, which spellings of a name are the same
  picture, place or use and which are too alike, and the wording of what's printed.

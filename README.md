# rights

`rights` keeps a record of artwork licenses, and makes sure that exclusive rights are never sold
twice. It's for an illustrator and her agent who negotiate separate deals for the same pictures.

You write the deals as a script. Each step of a deal is accepted, waits for another unfinished deal,
or is refused. A refusal over rights names a place, a use and a day that clash. Signed deals are
saved in a folder, called the store, and survive a kill or a power cut.

## A first run
Build the program with `stet build -o tmp/rights`. In this script, the agent sells cards in all of
Europe while the illustrator tries to sell them in France.

```console
$ tmp/rights run tmp/store <<END
territory world
territory europe, japan under world
territory france, germany under europe
use cards
picture fox
agent: begin
agent: grant exclusive acme of fox to Acme in europe for cards from 2027-01-01 through 2027-12-31
mine: begin
mine: grant exclusive paris of fox to Paris in france for cards from 2027-06-01 through 2028-05-31
mine: commit
agent: commit
END
journal: deals wasn't in tmp/store, so a new empty one was created there
agent: accepted grant acme
mine: waits for agent: paris clashes with acme over fox for cards in france on 2027-06-01
agent: signed
mine: refused: paris clashes with acme over fox for cards in france on 2027-06-01
mine: skipped commit
$ tmp/rights list tmp/store
exclusive acme of fox to Acme in europe for cards from 2027-01-01 through 2027-12-31
```

Her step waits, since the agent's deal might still fall through. Once his is signed, hers is
refused. There's a longer script in examples/fox.rights.

| Command | What it does |
|-|-|
| `tmp/rights run STORE [SCRIPT]` | Runs a script, or standard input. Makes the store if it's missing. |
| `tmp/rights list STORE` | Prints the signed licenses. |
| `tmp/rights drafts STORE` | Prints the kept deals, with their steps. |
| `tmp/rights deals STORE` | Prints the names of the signed deals, oldest first. |
| `tmp/rights trees STORE` | Prints the territories, uses and pictures. |

The exit code is 1 if a deal was refused or left unfinished, or a step was skipped because of a
refusal. It's 2 for a mistake in the script or the command line, and 3 if a file can't be used. Runs
on one store take turns, and the other commands never wait.

## Scripts
A script has one command on each line, and can mix the steps of any number of deals. Words are
quoted as in a shell, and `#` begins a comment.

```text
territory NAMES [under PARENT]
use NAMES [under PARENT]
picture NAMES

DEAL: begin
DEAL: grant exclusive|nonexclusive LICENSE of PICTURE to LICENSEE BOUNDS [except BOUNDS]...
DEAL: narrow LICENSE [BOUNDS] [except BOUNDS]...
DEAL: extend LICENSE through DATE
DEAL: end LICENSE
DEAL: commit
DEAL: abort
DEAL: keep
DEAL: resume
```

NAMES have commas between them. BOUNDS are `in TERRITORIES`, `for USES`, `from 2027-01-01` and
`through 2027-12-31`, in any order. A territory or a use takes in all that's under it, and a span
includes both of its days.

- `grant` makes a license, and needs all four bounds.
- An exception takes out what matches all of its bounds. So `except in france for cards` takes out
  only French cards, and `except in france except for cards` takes out all of both.
- `narrow` moves the bounds that it gives inward, and adds its exceptions to the earlier ones.
- `extend` moves a license's last day later. The added days are checked as a grant is.
- `end` removes a license, even its past days. To stop one after a day, narrow it `through` that
  day.
- `commit` signs the whole deal, and `abort` drops it.

While a step waits, the script goes on, and that deal's later steps queue behind it. A refusal ends
the whole deal. A mistake, such as an undeclared name, stops the run, but what was signed stays.

### Keeping a deal for another day
A deal that's unfinished when the run ends is dropped, unless you `keep` it. A kept deal stays open,
and holds its rights, until it's signed or aborted.

```console
$ tmp/rights run tmp/store <<END
mine: begin
mine: keep
mine: grant exclusive tokyo of fox to Tokyo in japan for cards from 2027-01-01 through 2027-12-31
END
mine: kept
mine: accepted grant tokyo
$ echo 'mine: commit' | tmp/rights run tmp/store
mine: signed
```

A refusal doesn't end a kept deal. Its steps are skipped, in every run, until you `resume` it. It
then goes on without the refused and skipped steps.

## Limits
- Nothing can be put above an existing territory or use, so declare `world` first.
- After a mistake in a kept deal's line, the deal is still open, and can be signed without that
  step. Check it with `drafts` before you commit it.
- A script that has `resume` can't be run again once that deal is signed. It stops there with a
  mistake.
- You can't declare `Fox` after `fox`, but not every look-alike is caught. `fox` with a Cyrillic `о`
  is another picture, and can be sold again.
- Licenses that list many countries, on one picture and over the same days, are slow. With 500 of
  them, each listing 250 countries, even `list` takes seconds. So it does with 20,000 simple
  licenses on one picture, or one that's been narrowed 5,000 times. But 100,000 licenses on 1,000
  pictures take about half a second.
- Only the account that made a store can read it, until its files' modes are changed.

## Recovering from a kill
After a kill or a failed write, `deals` says what was signed, and `drafts` says what's kept. If the
disk failed, run an empty script first, so that a power cut can't change those answers.

You can then run the script again, unless it resumes a deal that's now signed. No deal is signed
twice, since one that has a signed deal's name is refused. A deal that was refused is tried afresh,
and may be signed this time. `begin` is a mistake for a deal that's still kept, so go on with that
one from where `drafts` says it is.

## Recovering from damage
A store has a log, in the files `deals.0` and `deals.1`, and a `tally` that counts the log's
records. If a record is garbled or missing, or a file is lost, every command exits with 3 and leaves
the log as it is.

Restore the whole folder from a backup, which has to be one that was made while no run was going. If
you have none, put an empty file in place of a missing one, and the rest is checked as usual. If the
log has only lost its end, emptying `tally` accepts that loss.

Some damage isn't noticed:
- The whole folder is put back to an earlier state, or the log is replaced by a sound one that has
  at least as many records.
- The log loses its end, and `tally` is cut short too. The same goes if `tally` is lost along with
  the log's record that it was made, which is the first record in a new store.
- The last records are damaged after a crash has kept them out of the tally, and before the next
  run. They're dropped. After a power cut, they can include deals that were reported as signed or
  kept.

## What's proved
The proofs cover what happens within one run. They don't rule out an internal error that stops it.

- No signed exclusive license shares a picture, place, use and day with another license, even in a
  place or a use that's added later.
- A grant or an extension is refused over rights exactly if it clashes with its own deal's other
  licenses, or with signed rights that aren't being given up. Otherwise it waits for just those
  deals that hold rights that it needs, and if none does, it's accepted. Its name and bounds are
  checked first. src/rules.stet has those rules in full, and the ones for narrowing and ending.
- A step that has to wait is refused instead exactly when waiting would deadlock. No deal waits for
  one that has finished, and a wait that's reviewed never stays if its step would be accepted.
- A clash names a license that's really signed or held, and a place, a use and a day that both
  licenses cover.
- A narrowing gives up just what it asks to, and an extension changes only the last day.
- When a grant is accepted, it counts as later than the steps that other deals have waiting or
  queued. A step that would change another deal's later license is refused.
- A deal holds all that it has granted, extended or given up while it's open, and nothing
  afterwards.
- A commit signs all of the deal's accepted changes. No signed license changes in any other way.
- A kept deal stays open until it's signed or aborted. Once refused, it can't be signed without a
  `resume`.
- A deal is in the log before it's reported as signed. So is a kept deal's abort, and each of its
  steps that's accepted, waits or is refused.
- No declaration moves a name, or adds one that's too like another of its kind.
- Once the store has been read back, `list` gets every signed license and no other.
- A script that runs to its end gives 0 exactly if it reported no refusal, no unfinished deal, and
  no step as skipped for want of a `resume`.

## What's only tested
- Examples and random input check how scripts are read, which spellings are the same name or too
  alike, what's printed, and that the program really exits with the right code.
- A plain model checks every answer on random concurrent deals. It also checks what isn't proved:
  the order in which steps run, which waits a signing ends, which license a reused name goes on
  meaning, the rules for deals' names, and that a clash names the smallest place and use that it
  can.
- Real kills, simulated power cuts and disk faults, and two runs at once check that everything is
  saved whole, and that a store is read back with the same licenses and kept deals. Other tests open
  stores as older builds saved them.
- A real log is damaged at each of its bytes, to check that no deal goes missing without an error.

NOTES.md has the finer rules, and AGENTS.md has a map of the code.

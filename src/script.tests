import random
import ./trees { TreeError }

fn parse(line: [u8]) -> Command? {
  var trees = Trees.new()
  for declared in [
    "territory europe, japan",
    "territory france under europe",
    "use print",
    "picture fox",
  ] {
    if parse_line(declared, trees) is some(:branch(branches)) { _ = trees.add(branches) }
  }

  parse_line(line, trees)
}

fn mistake_in(line: [u8]) -> Text {
  _ = parse(line) catch e { return "{e}" }
  "none"
}

const grant = "ann: grant exclusive a of fox to 'Acme Books' in europe,japan for print"

const whole_grant =
  "{grant} from 1970-01-01 through 1970-02-01 except in france except from 1970-01-31"

test "each kind of line" {
  expect parse("  # ann's notes") is none
  expect parse("use a,b, c under print # more")
    == :branch(Branches { kind: :use, names: ["a", "b", "c"], parent: "print" })
  expect parse("ann: begin") == :begin("ann")
  expect parse("ann: commit") == :step("ann", :commit)
  expect parse("Zoë: abort") == :abort("Zoë")
  expect parse("ann: end in") == :step("ann", :change(:end("in")))
  expect parse("ann: narrow a through 1970-01-03 in japan")
    == :step("ann", :change(:narrow("a", Narrowing { places: [["japan"]], last_day: 2 })))
}

test "an exception's missing bounds are as wide as can be" {
  scope = Scope {
    granted: Block {
      places: [["europe"], ["japan"]],
      uses: [["print"]],
      first_day: 0,
      last_day: 31,
    },
    exceptions: [
      Block { ..everything, places: [["europe", "france"]] },
      Block { ..everything, first_day: 30 },
    ],
  }

  license = License { name: "a", picture: "fox", licensee: "Acme Books", is_exclusive: true, scope }
  expect parse(whole_grant) == :step("ann", :change(:grant(license)))
}

test "a mistake is described" {
  (line, message) = each(
    ("ann: commit now", `expected the end of the line, but found "now"`),
    ("ann: sign", `expected begin, grant, narrow, end, commit or abort, but found "sign"`),
    ("ann: grant a", `expected exclusive or nonexclusive, but found "a"`),
    ("ann: grant exclusive a of Fox", "there is no picture named Fox"),
    ("{grant} from 2027-01-01", "expected through, but the line ended"),
    ("{grant} from 2027-02-29", `expected a date such as 2027-01-31, but found "2027-02-29"`),
    ("{grant} from 2027-01-02 through 2027-01-01", "a span of days ends before it starts"),
    ("ann: narrow a", "expected in, for, from, through or except, but the line ended"),
    ("ann: narrow a except france", `expected in, for, from or through, but found "france"`),
    ("ann: narrow a in japan in europe", `expected the end of the line, but found "in"`),
    ("ann: narrow a in japan,", "expected a name, but the line ended"),
    ("ann: narrow a for japan", "there is no use named japan"),
    ("territory a,,b", `expected a name, but found "a,,b"`),
    ("picture cub under fox", `expected the end of the line, but found "under"`),
    ("picture 'cub", "a quote or an escape isn't finished"),
    (`picture $'a\nb'`, "the line has a control character"),
  )
  expect mistake_in(line) == message
}

test "a damaged line is read or turned away, with no panic" (position: u8, byte: u8?) {
  var line = copy whole_grant.bytes
  at = Int(position) % line.size
  if byte is some(other) { line[at] = other } else { line.truncate(at) }
  _ = mistake_in(line)
}

// Each row has the ways to type one letter. They look the same, and no two rows do.
const letters: List<List<Text>> = [
  ["e"],
  ["E"],
  ["\u{e9}", "e\u{301}"],
  ["\u{1ec7}", "e\u{323}\u{302}", "e\u{302}\u{323}", "\u{ea}\u{323}"],
  ["\u{d55c}", "\u{1112}\u{1161}\u{11ab}"],
]

// What pasted text brings with it: a soft hyphen, a zero-width space, a byte-order mark and so on.
const unseen: List<Text> = ["", "", "\u{ad}", "\u{200b}", "\u{feff}", "\u{fe0f}"]
const padding: List<Text> = ["", "", "\u{a0}", "\u{3000}"]

fn one_of(edit rng: random.Rng, texts: [Text]) -> Text { texts[rng.below(texts.size)] }

fn some_spelling(edit rng: random.Rng, word: [Int]) -> Text {
  var name = one_of(edit rng, unseen) + one_of(edit rng, padding)
  for letter in word {
    name += one_of(edit rng, letters[letter]) + one_of(edit rng, unseen)
  }

  name + one_of(edit rng, padding)
}

fn declare(edit trees: Trees, line: Str) {
  some(:branch(branches)) = parse_line(line, trees) else panic("the line is a declaration")
  _ = trees.add(branches)
}

fn grant_naming(name: Str, trees: Trees) -> Command? {
  bounds = "in {name} for {name} from 2027-01-01 through 2027-01-02"
  parse_line("ann: grant exclusive a of {name} to Acme {bounds} except {bounds}", trees)
}

test "two names mean the same picture, place or use exactly if they look the same" (seed: u64) {
  var rng = random.new(seed), trees = Trees.new()
  words = List.filled_by(12, _ => List.filled_by(1 + rng.below(2), _ => rng.below(letters.size)))
  for kind in Kind.all {
    for line in words.chunks(3) {
      names = line.map(word => some_spelling(edit rng, word))
      declare(edit trees, "{kind.name} {names.join(", ")}")
    }
  }

  expect trees.branches().map(branches => branches.names.size) == List.filled(3, Set.of(words).size)
  for a in words {
    for b in words {
      first = grant_naming(some_spelling(edit rng, a), trees)
      second = grant_naming(some_spelling(edit rng, b), trees)
      expect (first == second) == (a == b)
    }
  }

  // A part that's declared twice would be turned away if its parent were two different uses.
  for _ in 0..2 {
    declare(edit trees, "use part under {some_spelling(edit rng, words[0])}")
  }
}

import random
import ./engine { Engine }
import ./samples { mistake_in }

fn parse(line: [u8]) -> Command? {
  var trees = Trees.new()
  for declared in [
    "territory europe, japan",
    "territory france under europe",
    "use print",
    "picture fox",
  ] {
    if parse_line(declared, trees) is some(:branch(branches)) { _ = trees.add(branches) }
  }

  parse_line(line, trees)
}

const grant = "ann: grant exclusive a of fox to 'Acme Books' in europe,japan for print"

const whole_grant =
  "{grant} from 1970-01-01 through 1970-02-01 except in france except from 1970-01-31"

test "each kind of line" {
  expect parse("  # ann's notes") is none
  expect parse("use a,b, c under print # more")
    == :branch(Branches { kind: :use, names: ["a", "b", "c"], parent: "print" })
  expect parse("ann: begin") == :begin("ann")
  expect parse("ann: commit") == :step("ann", :commit)
  expect parse("ann: keep") == :keep("ann")
  expect parse("ann: resume") == :resume("ann")
  expect parse("Zoë: abort") == :abort("Zoë")
  expect parse("ann: end in") == :step("ann", :change(:end("in")))
  expect parse("ann: extend a through 1970-01-03") == :step("ann", :change(:extend("a", 2)))
  expect parse("ann: narrow a through 1970-01-03 in japan")
    == :step("ann", :change(:narrow("a", Narrowing { places: [["japan"]], last_day: 2 })))
}

test "an exception's missing bounds are as wide as can be" {
  scope = Scope {
    granted: Block {
      places: [["europe"], ["japan"]],
      uses: [["print"]],
      first_day: 0,
      last_day: 31,
    },
    exceptions: [
      Block { ..everything, places: [["europe", "france"]] },
      Block { ..everything, first_day: 30 },
    ],
  }

  license = License { name: "a", picture: "fox", licensee: "Acme Books", is_exclusive: true, scope }
  expect parse(whole_grant) == :step("ann", :change(:grant(license)))
}

test "a mistake is described" {
  (line, message) = each(
    ("ann: commit now", `expected the end of the line, but found "now"`),
    (
      "ann: sign",
      `expected begin, grant, narrow, extend, end, keep, resume, commit or abort, but found "sign"`,
    ),
    ("ann: grant a", `expected exclusive or nonexclusive, but found "a"`),
    ("ann: grant exclusive a of Fox", "there is no picture named Fox"),
    ("{grant} from 2027-01-01", "expected through, but the line ended"),
    ("{grant} from 2027-02-29", `expected a date such as 2027-01-31, but found "2027-02-29"`),
    ("{grant} from 2027-01-02 through 2027-01-01", "a span of days ends before it starts"),
    ("ann: narrow a", "expected in, for, from, through or except, but the line ended"),
    ("ann: narrow a except france", `expected in, for, from or through, but found "france"`),
    ("ann: narrow a in japan in europe", `expected the end of the line, but found "in"`),
    ("ann: narrow a in japan,", "expected a name, but the line ended"),
    ("ann: narrow a for japan", "there is no use named japan"),
    ("ann: extend a", "expected through, but the line ended"),
    ("ann: extend a 2027-01-01", `expected through, but found "2027-01-01"`),
    ("ann: extend a through", "expected a date such as 2027-01-31, but the line ended"),
    ("ann: extend a through 2027-01-01 in japan", `expected the end of the line, but found "in"`),
    ("territory a,,b", `expected a name, but found "a,,b"`),
    ("picture cub under fox", `expected the end of the line, but found "under"`),
    ("picture 'cub", "a quote or an escape isn't finished"),
    (`picture $'a\nb'`, "the line has a control character"),
  )
  expect mistake_in(() => parse(line)) == message
}

test "a damaged line is read or turned away, with no panic" (position: u8, byte: u8?) {
  var line = copy whole_grant.bytes
  at = Int(position) % line.size
  if byte is some(other) { line[at] = other } else { line.truncate(at) }
  _ = mistake_in(() => parse(line))
}

// Each row has the ways to type one letter. They look the same, and no two rows do.
const letters: List<List<Text>> = [
  ["e"],
  ["E"],
  ["\u{e9}", "e\u{301}"],
  ["\u{1ec7}", "e\u{323}\u{302}", "e\u{302}\u{323}", "\u{ea}\u{323}"],
  ["\u{d55c}", "\u{1112}\u{1161}\u{11ab}"],
]

// What pasted text brings with it: a soft hyphen, a zero-width space, a byte-order mark and so on.
const unseen: List<Text> = ["", "", "\u{ad}", "\u{200b}", "\u{feff}", "\u{fe0f}"]
const padding: List<Text> = ["", "", "\u{a0}", "\u{3000}"]

fn one_of(edit rng: random.Rng, texts: [Text]) -> Text { texts[rng.below(texts.size)] }

fn some_spelling(edit rng: random.Rng, word: [Int]) -> Text {
  var name = one_of(edit rng, unseen) + one_of(edit rng, padding)
  for letter in word {
    name += one_of(edit rng, letters[letter]) + one_of(edit rng, unseen)
  }

  name + one_of(edit rng, padding)
}

// As in an older store, e and E may both be declared.
fn declare(edit trees: Trees, line: Str) {
  some(:branch(branches)) = parse_line(line, trees) else panic("the line is a declaration")
  _ = trees.add(branches, allow_too_alike: true)
}

fn grant_naming(name: Str, trees: Trees) -> Command? {
  bounds = "in {name} for {name} from 2027-01-01 through 2027-01-02"
  parse_line("ann: grant exclusive a of {name} to Acme {bounds} except {bounds}", trees)
}

test "two names mean the same picture, place or use exactly if they look the same" (seed: u64) {
  var rng = random.new(seed), trees = Trees.new()
  words = List.filled_by(12, _ => List.filled_by(1 + rng.below(2), _ => rng.below(letters.size)))
  for kind in Kind.all {
    for line in words.chunks(3) {
      names = line.map(word => some_spelling(edit rng, word))
      declare(edit trees, "{kind.name} {names.join(", ")}")
    }
  }

  expect trees.branches().map(branches => branches.names.size) == List.filled(3, Set.of(words).size)
  for a in words {
    for b in words {
      first = grant_naming(some_spelling(edit rng, a), trees)
      second = grant_naming(some_spelling(edit rng, b), trees)
      expect (first == second) == (a == b)
    }
  }

  // A part that's declared twice would be turned away if its parent were two different uses.
  for _ in 0..2 {
    declare(edit trees, "use part under {some_spelling(edit rng, words[0])}")
  }
}

// Each row is one letter in each of its cases, with the ways to type that. No two rows are the same
// letter.
const cased_letters: List<List<List<Text>>> = [
  [["e"], ["E"]],
  [["\u{435}"], ["\u{415}"]],  // The Cyrillic e, which counts as another letter.
  [["\u{e9}", "e\u{301}"], ["\u{c9}", "E\u{301}"]],
  [["\u{df}"], ["\u{1e9e}"], ["ss"], ["SS"]],
  [["\u{3c3}"], ["\u{3c2}"], ["\u{3a3}"]],  // Sigma has a second form, for the end of a word.
  // Alpha with a circumflex and an iota subscript, whose capitals are two letters.
  [["\u{1fb7}", "\u{3b1}\u{345}\u{342}"], ["\u{1fbc}\u{342}"], ["\u{391}\u{342}\u{399}"]],
  [["-"]],
  [["\u{2011}"]],
  [["\u{2212}"]],
  [["\u{ff45}"], ["\u{ff25}"]],  // A full-width e, and then one with an accent.
  [["\u{ff45}\u{301}"], ["\u{ff25}\u{301}"]],
]

// Each pair is a row of cased_letters, and an earlier row that it looks too much like.
const too_alike_rows: List<(Int, Int)> = [(7, 6), (8, 6), (9, 0), (10, 2)]

// `rows` and `cases` say which name it is, by positions in cased_letters.
data Drawn { rows: List<Int>, cases: List<Int>, typed: Text, kind: Kind, is_at_top: Bool }

fn Drawn.plain_rows(self) -> List<Int> {
  @rows.map(row => too_alike_rows.first_where(pair => pair.0 == row)?.1 else row)
}

fn some_cased_name(edit rng: random.Rng, kind: Kind, is_at_top: Bool) -> Drawn {
  rows = List.filled_by(1 + rng.below(2), _ => rng.below(cased_letters.size))
  cases = rows.map(row => rng.below(cased_letters[row].size))
  var typed = one_of(edit rng, padding)
  for at, row in rows {
    typed += one_of(edit rng, cased_letters[row][cases[at]]) + one_of(edit rng, unseen)
  }

  Drawn { rows, cases, typed, kind, is_at_top }
}

// Declares a line's names by the rules, with none of Unicode's tables. Returns its mistake, if any.
fn declare_plainly(edit declared: List<Drawn>, line: [Drawn]) -> Text? {
  var after = copy declared, mistake: Text? = none
  for name in line {
    alike =
      after.filter(other => other.kind == name.kind and other.plain_rows() == name.plain_rows())
    first = alike.first() else {
      after.push(name)
      continue
    }

    the = "the {name.kind.name}"
    is_same = first.rows == name.rows and first.cases == name.cases
    if is_same and first.is_at_top != name.is_at_top {
      return "{the} {first.typed} is already somewhere else in its tree"
    }

    if not is_same and mistake is none {
      fault = if first.rows == name.rows {
        "differs only in capitals from"
      } else {
        "looks too much like"
      }

      mistake = "{the} {name.typed} {fault} {first.typed}"
    }
  }

  if mistake is none { declared = after }
  mistake
}

fn Engine.run_line(edit self, line: Str) {
  command = parse_line(line, @trees) else panic("the line is a declaration")
  _ = @execute(command)
}

test "a new name is refused exactly if it's too like one of its kind" (seed: u64) {
  var rng = random.new(seed), engine = Engine.new(), declared = List<Drawn>()
  for line in ["territory top", "use top"] { engine.run_line(line) }
  for _ in 0..40 {
    kind = Kind.all[rng.below(Kind.all.size)]
    is_at_top = kind == :picture or rng.below(2) == 0
    names = List.filled_by(1 + rng.below(3), _ => some_cased_name(edit rng, kind, is_at_top))
    var line = "{kind.name} {names.map(name => name.typed).join(", ")}"
    if not is_at_top { line.add(" under top") }
    expect mistake_in(() => engine.run_line(line)) == declare_plainly(edit declared, names)
  }

  for kind in Kind.all {
    in_tree = engine.trees.branches().filter(row => row.kind == kind).flat_map(row => row.names)
    expect in_tree.filter(name => name != "top")
      == declared.filter(name => name.kind == kind).map(name => name.typed)
  }
}

// Returns the ASCII character that this one counts as, if any.
fn counts_as(code: Int) -> Char? {
  if code is 0x2010..=0x2015 | 0x2212 { return '-' }
  if code is 0xff01..=0xff5e { Char(u8(code - 0xff01 + 0x21)) } else { none }
}

test "just the listed dashes and full-width forms count as ASCII characters" {
  var trees = Trees.new()
  for byte in u8(0x21)..=0x7e {
    _ = trees.add(Branches { kind: :use, names: ["x{Char(byte)}x"] }, allow_too_alike: true)
  }

  for (from, to) in [(0x2010, 0x2027), (0x2200, 0x2220), (0xfe50, 0xfe6f), (0xff00, 0xff70)] {
    for code in from..=to {
      name = "x{Char.of(u32(code)) else panic("these are all characters")}x"
      mistake = mistake_in(() => trees.add(Branches { kind: :use, names: [name] }))
      expect mistake == counts_as(code).map(plain => {
        "the use {name} looks too much like x{"{plain}".upper_ascii()}x"
      })
    }
  }
}

const odd_breaks: List<Text> = ["\r", "\u{b}", "\u{c}", "\u{85}", "\u{2028}", "\u{2029}"]
const blanks: List<Text> = [" ", "\t", "\u{a0}", "\u{3000}"]
const remarks: List<Text> = ["x", "ann: abort", "#", "'", "\"", "\\", "é", "\u{200b}"]

// What may come before a comment. A # that's quoted, escaped or inside a word doesn't begin one,
// and a CR between words is just a space.
const commands: List<Text> = [
  "",
  "ann: commit ",
  "ann:\rcommit\r",
  "ann: grant exclusive a of fox to 'No #1'\rin japan for print from 2027-01-01 through 2027-01-01 ",
  "ann: grant exclusive a of fox to \\#1#\rin japan for print from 2027-01-01 through 2027-01-01\t",
]

test "a comment is a mistake exactly if it has more to say after a line break" (seed: u64) {
  var rng = random.new(seed)
  for command in commands {
    var line = "{command}#", has_break = false, goes_on = false
    for _ in 0..rng.below(6) {
      match rng.below(3) {
        0 => {
          line += one_of(edit rng, odd_breaks)
          has_break = true
        }
        1 => line += one_of(edit rng, blanks)
        else => {
          line += one_of(edit rng, remarks)
          goes_on = has_break
        }
      }
    }

    if goes_on {
      expect mistake_in(() => parse(line)) == "a comment has a line break in it"
    } else {
      expect parse(line) == parse(command)
    }
  }
}

test "each kind of line break is a mistake in the middle of a comment, but not at its end" {
  line = "ann: commit # done{odd_breaks[each(0..odd_breaks.size)]} "
  expect parse(line) == :step("ann", :commit)
  expect mistake_in(() => parse("{line}ann: abort")) == "a comment has a line break in it"
}

// Reads the lines of a script. README.md has the grammar.
import shlex
import time
import unicode
import ./command { Command }
import ./license { License }
import ./scope { Block, Day, Narrowing, Node, Scope, everything }
import ./spelling { same_name_key }
import ./trees { Branches, Kind, Trees }

pub data SyntaxError { message: Text }

SyntaxError is Shown {
  fn text(self) -> Text { @message }
}

// Returns none for a blank line or a comment.
pub fn parse_line(line: [u8], trees: Trees) -> Command? {
  text = line.utf8() else fail SyntaxError { message: "the line isn't UTF-8" }
  words = shlex.split(text, skip_comments: true)
    else fail SyntaxError { message: "a quote or an escape isn't finished" }
  if words.any(word => word.char_list().any(char => char.is_unsafe_to_print())) {
    fail SyntaxError { message: "the line has a control character" }
  }

  // An editor may show what follows as a line of its own, and so as a step that will be run.
  if ends_in_comment(through_last_break(text)) {
    fail SyntaxError { message: "a comment has a line break in it" }
  }

  if words.is_empty() { return none }
  var parser = Parser { words, trees }
  command = parser.command()
  if parser.peek() is not none { fail parser.expected("the end of the line") }
  command
}

// Returns the line as far as its last break that has more than white space after it, if it has one.
fn through_last_break(line: Str) -> Str {
  (trimmed, _) = unicode.split_suffix_where(line, char => char.is_space())
  unicode.split_suffix_where(trimmed, char => {
    char is not ('\r' | '\u{b}' | '\u{c}' | '\u{85}' | '\u{2028}' | '\u{2029}')
  }).0
}

// Only in a comment does one more letter make no difference to the words.
fn ends_in_comment(text: Str) -> Bool {
  text.has('#')
    and shlex.split(text, skip_comments: true) is some(words)
    and shlex.split("{text}x", skip_comments: true) == words
}

fn is_name(word: Str) -> Bool {
  not word.is_empty() and word.bytes.all(byte => {
    byte.is_letter() or byte.is_digit() or byte is '-' | '_' | '.' | '/' or byte > 127
  })
}

type Parser { words: [Text], trees: read Trees, at: Size = 0 }

fn Parser.command(edit self) -> Command {
  for kind in Kind.all {
    if @accept(kind.name) { return :branch(@branches(kind)) }
  }

  deal = @word("territory, use, picture, or a deal's name and a colon", word => {
    if word.strip_suffix(":") is some(name) and is_name(name) { Text(name) } else { none }
  })

  if @accept("begin") { return :begin(deal) }
  if @accept("commit") { return :step(deal, :commit) }
  if @accept("abort") { return :abort(deal) }
  if @accept("keep") { return :keep(deal) }
  if @accept("resume") { return :resume(deal) }
  if @accept("grant") { return :step(deal, :change(:grant(@license()))) }
  if @accept("narrow") { return :step(deal, :change(:narrow(@name(), @narrowing()))) }
  if @accept("extend") {
    return :step(deal, :change(:extend(@name(), @new_last_day())))
  }

  if @accept("end") { return :step(deal, :change(:end(@name()))) }
  fail @expected("begin, grant, narrow, extend, end, keep, resume, commit or abort")
}

fn Parser.branches(edit self, kind: Kind) -> Branches {
  // A new name may come twice in one line, typed in two ways.
  var first_typed = Map<Text, Text>()
  names = @names_in(kind).map(name => copy first_typed.get_or_insert(same_name_key(name), name))
  parent: Text? = if kind != :picture and @accept("under") { @name_in(kind) } else { none }
  Branches { kind, names, parent }
}

fn Parser.license(edit self) -> License {
  is_exclusive = @accept("exclusive")
  if not is_exclusive and not @accept("nonexclusive") {
    fail @expected("exclusive or nonexclusive")
  }

  name = @name()
  @keyword("of")
  picture = @name_in(:picture)
  _ = @trees.find(:picture, picture)
  @keyword("to")
  licensee = @word("a licensee", word => if word.is_blank() { none } else { Text(word) })

  // A bound that's left out has no default, since it would have to grant as much as it could.
  bounds = @bounds()
  granted = Block {
    places: bounds.places else fail @expected("in"),
    uses: bounds.uses else fail @expected("for"),
    first_day: bounds.first_day else fail @expected("from"),
    last_day: bounds.last_day else fail @expected("through"),
  }

  License {
    name,
    picture,
    licensee,
    is_exclusive,
    scope: Scope { granted, exceptions: @exceptions() },
  }
}

fn Parser.narrowing(edit self) -> Narrowing {
  bounds = @bounds()
  narrowing = Narrowing { ..bounds, exceptions: @exceptions() }
  if narrowing == Narrowing {} { fail @expected("in, for, from, through or except") }
  narrowing
}

fn Parser.new_last_day(edit self) -> Day {
  @keyword("through")
  @day()
}

fn Parser.exceptions(edit self) -> List<Block> {
  var exceptions = List<Block>()
  while @accept("except") {
    bounds = @bounds()
    if bounds == Narrowing {} { fail @expected("in, for, from or through") }
    exceptions.push(everything.with_bounds(bounds))
  }

  exceptions
}

// Reads any of the four bounds, each at most once, in any order.
fn Parser.bounds(edit self) -> Narrowing {
  var bounds = Narrowing {}
  loop {
    if bounds.places is none and @accept("in") {
      bounds.places = @nodes(:territory)
    } else if bounds.uses is none and @accept("for") {
      bounds.uses = @nodes(:use)
    } else if bounds.first_day is none and @accept("from") {
      bounds.first_day = @day()
    } else if bounds.last_day is none and @accept("through") {
      bounds.last_day = @day()
    } else {
      break
    }
  }

  if bounds.first_day is some(first) and bounds.last_day is some(last) and last < first {
    fail SyntaxError { message: "a span of days ends before it starts" }
  }

  bounds
}

fn Parser.nodes(edit self, kind: Kind) -> List<Node> {
  @names_in(kind).map(name => @trees.find(kind, name))
}

// These two read names from a tree, and spell them as the tree does.
fn Parser.name_in(edit self, kind: Kind) -> Text {
  typed = @name()
  @trees.as_declared(kind, typed)
}

fn Parser.names_in(edit self, kind: Kind) -> List<Text> {
  @names().map(typed => @trees.as_declared(kind, typed))
}

// Reads names with commas between them. A space may follow a comma.
fn Parser.names(edit self) -> List<Text> {
  var names = List<Text>()
  loop {
    word = @word("a name", word => {
      if word.trim_suffix(",").split(',').all(is_name) { Text(word) } else { none }
    })

    for name in word.trim_suffix(",").split(',') { names.push(name) }
    if not word.ends_with(",") { return names }
  }
}

fn Parser.name(edit self) -> Text {
  @word("a name", word => if is_name(word) { Text(word) } else { none })
}

fn Parser.day(edit self) -> Day {
  @word("a date such as 2027-01-31", word => time.Date.parse(word)?.day_number())
}

fn Parser.keyword(edit self, keyword: Str) {
  if not @accept(keyword) { fail @expected(keyword) }
}

// Reads the next word as `what`, which `convert` has to recognize.
fn Parser.word<T: Owned>(edit self, what: Str, convert: fn(Str) -> T?) -> T {
  word = @peek() else fail @expected(what)
  value = convert(word) else fail @expected(what)
  @at += 1
  value
}

fn Parser.accept(edit self, keyword: Str) -> Bool {
  if @peek() != keyword { return false }
  @at += 1
  true
}

fn Parser.peek(self) -> Str? { @words.get(@at) }

fn Parser.expected(self, what: Str) -> SyntaxError {
  found = if @peek() is some(word) { "found \"{word}\"" } else { "the line ended" }
  SyntaxError { message: "expected {what}, but {found}" }
}

// The user's trees of territories and uses. They only grow, and a node never moves.
//
// Pictures are declared here too, as a tree with no branches. Otherwise a misspelled picture would
// count as a new one, and its license would escape every check.
import unicode
import ./scope { Node, Right, Scope, covers, is_under, shared_right_among }

pub type Kind = territory | use | picture

// Nodes to add, below `parent` or else at the top.
pub data Branches { kind: Kind, names: List<Text>, parent: Text? = none }

pub type TreeError =
  | unknown(Kind, name: Text)
  | elsewhere(Kind, name: Text)
  | capitals(Kind, name: Text, first: Text)
  | look_alike(Kind, name: Text, first: Text)

TreeError is Shown {
  fn text(self) -> Text {
    match self {
      :unknown(kind, name) => "there is no {kind.name} named {name}"
      :elsewhere(kind, name) => "the {kind.name} {name} is already somewhere else in its tree"
      :capitals(kind, name, first) => "the {kind.name} {name} differs only in capitals from {first}"
      :look_alike(kind, name, first) => "the {kind.name} {name} looks too much like {first}"
    }
  }
}

type Tree {
  nodes: Map<Text, Node> = Map(),  // By name, with each parent before its children.
  parents: Set<Text> = Set(),
  names_by_look: Map<Text, Text> = Map(),
  names_by_likeness: Map<Text, Text> = Map(),  // The first that was declared with each.
}
  claim every name, _ in @nodes { @names_by_likeness.has(likeness_of(name)) }
  claim every likeness, name in @names_by_likeness {
    @nodes.has(name) and likeness_of(name) == likeness
  }

pub type Trees { territories: Tree = Tree {}, uses: Tree = Tree {}, pictures: Tree = Tree {} }

pub fn Trees.new() -> Trees { Trees {} }

fn Trees.of_kind(self, kind: Kind) -> edit Tree {
  match kind {
    :territory => @territories
    :use => @uses
    :picture => @pictures
  }
}

spec fn Trees.node(self, kind: Kind, name: Text) -> Node? { @of_kind(kind).nodes.get(name) }

pub fn Trees.find(self, kind: Kind, name: Text) -> Node {
  claim if @node(kind, name) is some(node) { succeeds and result == node } else { fails }

  @of_kind(kind).nodes.get(name) else fail TreeError.unknown(kind, name)
}

// Returns the same text for names that differ only in how their accents are encoded, in invisible
// characters, or in spaces at their ends.
pub fn look_of(name: Str) -> Text {
  var visible = ""
  for char in name.chars {
    if not unicode.is_default_ignorable(char) { visible.push_char(char) }
  }

  unicode.nfc(unicode.trim(visible))
}

// Returns the same text for names that look the same, or would but for their capitals. Accents are
// split off first, since one of them, the Greek iota subscript, folds to a letter.
fn fold_of(name: Str) -> Text { unicode.nfc(unicode.fold_full(unicode.nfd(look_of(name)))) }

// Does the same, and also counts dashes and full-width forms as the ASCII that they look like.
fn likeness_of(name: Str) -> Text {
  var plain = ""
  for char in fold_of(name).chars { plain.push_char(as_ascii(char)) }
  unicode.nfc(plain)  // A full-width letter doesn't join with its accent, but an ASCII one does.
}

fn as_ascii(char: Char) -> Char {
  code = Int(char)
  match code {
    0x2010..=0x2015 | 0x2212 => '-'
    0xff01..=0xff5e => Char(u8(code - 0xfee0))
    else => char
  }
}

spec fn are_twins(a: Text, b: Text) -> Bool { a != b and likeness_of(a) == likeness_of(b) }

// True if no name that's been added is a twin of another of its kind.
pub spec fn Trees.adds_no_twin(self, before: Trees) -> Bool {
  every kind: Kind {
    every name, _ in @of_kind(kind).nodes {
      before.of_kind(kind).nodes.has(name)
        or every other, _ in @of_kind(kind).nodes { not are_twins(name, other) }
    }
  }
}

// Returns the declared name that looks like this one, or else this one. An older store may have two
// that look alike, and each of those stands for itself.
pub fn Trees.as_declared(self, kind: Kind, typed: Text) -> Text {
  tree = @of_kind(kind)
  if tree.nodes.has(typed) { typed } else { tree.names_by_look.get(look_of(typed)) else typed }
}

// Returns whether any of the nodes is new. Naming one again in the same place changes nothing.
//
// A twin is a name that differs from another only in capitals, dashes or full-width forms. Nobody
// can tell whether it means the same thing, so a new one is refused, unless `allow_twins` is set.
pub fn Trees.add(edit self, branches: Branches, allow_twins: Bool = false) -> Bool {
  // A license keeps paths, so a name that moved would escape the licenses that cover it.
  claim every kind: Kind {
    every name: Text {
      if (old self).node(kind, name) is some(node) { @node(kind, name) == node }
    }
  }

  // A new place or use is inside its parent, and so inside the licenses that cover that.
  claim if succeeds and branches.parent is some(parent) {
    @node(branches.kind, parent) is some(above)
      and every name in branches.names { @node(branches.kind, name) == above + [name] }
  }

  claim allow_twins or @adds_no_twin(old self)

  // Nothing else is refused, so a log that has twins still replays.
  claim fails
    == not ((old self).fits(branches) and (allow_twins or not (old self).has_twin(branches)))
  claim if fails { identical(self, old self) }

  kind = branches.kind
  above: Node = if branches.parent is some(parent) { @find(kind, parent) } else { [] }
  edit tree = @of_kind(kind)
  for name in branches.names {
    if tree.nodes.get(name) is some(node) and node != child_of(above, name) {
      fail TreeError.elsewhere(kind, name)
    }
  }

  if not allow_twins { tree.check_no_twin(branches) }

  size_before = tree.nodes.size
  tree.insert(branches, above)
  tree.nodes.size > size_before
}

fn Tree.insert(edit self, branches: Branches, above: Node) {
  claim every name: Text {
    @nodes.get(name)
      == if branches.names.has(name) { some(above + [name]) } else { (old @nodes).get(name) }
  }

  for at, name in branches.names {
    invariant every other: Text {
      @nodes.get(other)
        == if branches.names[..at].has(other) {
          some(above + [other])
        } else {
          (old @nodes).get(other)
        }
    }

    @nodes[name] = child_of(above, name)
    _ = @names_by_look.get_or_insert(look_of(name), name)
    _ = @names_by_likeness.get_or_insert(likeness_of(name), name)
    if branches.parent is some(parent) { @parents.add(parent) }
  }
}

// True if the parent is declared, and none of the names is anywhere but just below it.
spec fn Trees.fits(self, branches: Branches) -> Bool {
  top: Node = []
  place = if branches.parent is some(parent) { @node(branches.kind, parent) } else { some(top) }
  above = place else return false
  every name in branches.names {
    if @node(branches.kind, name) is some(node) { node == above + [name] }
  }
}

spec fn Trees.has_twin(self, branches: Branches) -> Bool {
  @of_kind(branches.kind).has_twin(branches.names)
}

// True if one of the names is new, and is a twin of a declared name or of another of these.
spec fn Tree.has_twin(self, names: [Text]) -> Bool {
  any name in names {
    not @nodes.has(name)
      and ((any other, _ in @nodes { are_twins(name, other) })
        or any other in names { are_twins(name, other) })
  }
}

fn Tree.check_no_twin(self, branches: Branches) {
  claim fails == @has_twin(branches.names)

  var new_by_likeness = Map<Text, Text>()
  for at, name in branches.names {
    invariant every likeness, first in new_by_likeness {
      branches.names.has(first) and likeness_of(first) == likeness
    }

    invariant every done in branches.names[..at] {
      @nodes.has(done)
        or (not @names_by_likeness.has(likeness_of(done))
          and new_by_likeness.get(likeness_of(done)) == done)
    }

    if @nodes.has(name) { continue }
    likeness = likeness_of(name)
    first = @names_by_likeness.get(likeness) else new_by_likeness.get_or_insert(likeness, name)
    if first != name { fail @twin_error(branches.kind, name, first) }
  }
}

// An older store may have several twins of the name. One that differs only in capitals is named
// before any other.
fn Tree.twin_error(self, kind: Kind, name: Text, first: Text) -> TreeError {
  fold = fold_of(name)
  known = @nodes.keys() + [first]
  closest =
    known.first_where(other => fold_of(other) == fold) else return :look_alike(kind, name, first)
  :capitals(kind, name, closest)
}

fn child_of(parent: Node, name: Text) -> Node { parent + [name] }

// Returns what to add to empty trees to make these ones.
pub fn Trees.branches(self) -> List<Branches> {
  var all = List<Branches>()
  for kind in Kind.all {
    for name, node in @of_kind(kind).nodes {
      parent: Text? = node.get(node.size - 2)
      if edit all.last() is some(last) and last.kind == kind and last.parent == parent {
        last.names.push(name)
      } else {
        all.push(Branches { kind, names: [name], parent })
      }
    }
  }

  all
}

// Names one place or use. One that has listed parts stands for whatever is in none of them.
pub fn Trees.describe(self, kind: Kind, node: Node) -> Text {
  name = node.last() else panic("a license covers only named nodes")
  if @of_kind(kind).parents.has(name) { "the rest of {name}" } else { name }
}

// True if neither the right's place nor its use has listed parts.
pub fn Trees.is_concrete(self, right: Right) -> Bool {
  not @territories.has_parts(right.place) and not @uses.has_parts(right.use)
}

fn Tree.has_parts(self, node: Node) -> Bool { node.last() is some(name) and @parents.has(name) }

// Given one right that two scopes share, returns the most concrete one: at a place and a use that
// have no listed parts, if they share any such right.
pub fn Trees.most_concrete(self, a: Scope, b: Scope, shared: Right) -> Right {
  claim if covers(a, shared) and covers(b, shared) { covers(a, result) and covers(b, result) }

  (places, wider_places) = @territories.leaves_and_parents(a.granted.places, b.granted.places)
  (uses, wider_uses) = @uses.leaves_and_parents(a.granted.uses, b.granted.uses)
  shared_right_among(a, b, places, uses)
    else shared_right_among(a, b, places + wider_places, uses + wider_uses)
    else shared
}

// Returns the nodes that are in both sets of branches.
fn Tree.leaves_and_parents(self, a: [Node], b: [Node]) -> (List<Node>, List<Node>) {
  var leaves = List<Node>(), parents = List<Node>()
  for name, node in @nodes {
    if not is_under(node, a) or not is_under(node, b) { continue }
    if @parents.has(name) { parents.push(node) } else { leaves.push(node) }
  }

  (leaves, parents)
}

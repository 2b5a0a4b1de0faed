// The user's trees of territories and uses. They only grow, and a node never moves.
//
// Pictures are declared here too, as a tree with no branches. Otherwise a misspelled picture would
// count as a new one, and its license would escape every check.
import unicode
import ./scope { Node, Right, Scope, covers, is_under, shared_right_among }

pub type Kind = territory | use | picture

// Nodes to add, below `parent` or else at the top.
pub data Branches { kind: Kind, names: List<Text>, parent: Text? = none }

pub type TreeError = unknown(Kind, name: Text) | elsewhere(Kind, name: Text)

TreeError is Shown {
  fn text(self) -> Text {
    match self {
      :unknown(kind, name) => "there is no {kind.name} named {name}"
      :elsewhere(kind, name) => "the {kind.name} {name} is already somewhere else in its tree"
    }
  }
}

type Tree {
  nodes: Map<Text, Node> = Map(),  // By name, with each parent before its children.
  parents: Set<Text> = Set(),
  names_by_look: Map<Text, Text> = Map(),
}

pub type Trees { territories: Tree = Tree {}, uses: Tree = Tree {}, pictures: Tree = Tree {} }

pub fn Trees.new() -> Trees { Trees {} }

fn Trees.of_kind(self, kind: Kind) -> edit Tree {
  match kind {
    :territory => @territories
    :use => @uses
    :picture => @pictures
  }
}

spec fn Trees.node(self, kind: Kind, name: Text) -> Node? { @of_kind(kind).nodes.get(name) }

pub fn Trees.find(self, kind: Kind, name: Text) -> Node {
  claim if @node(kind, name) is some(node) { succeeds and result == node } else { fails }

  @of_kind(kind).nodes.get(name) else fail TreeError.unknown(kind, name)
}

// Returns the same text for names that differ only in how their accents are encoded, in invisible
// characters, or in spaces at their ends.
pub fn look_of(name: Str) -> Text {
  var visible = ""
  for char in name.chars {
    if not unicode.is_default_ignorable(char) { visible.push_char(char) }
  }

  unicode.nfc(unicode.trim(visible))
}

// Returns the same text for names that look the same, or would but for their capitals. Accents are
// split off first, since one of them, the Greek iota subscript, folds to a letter.
fn fold_of(name: Str) -> Text { unicode.nfc(unicode.fold_full(unicode.nfd(look_of(name)))) }

// True if no name that's been added differs only in capitals from another of its kind.
pub spec fn Trees.adds_no_twin(self, before: Trees) -> Bool {
  every kind: Kind {
    every name, _ in @of_kind(kind).nodes {
      before.of_kind(kind).nodes.has(name) or every other, _ in @of_kind(kind).nodes {
        other == name or fold_of(other) != fold_of(name)
      }
    }
  }
}

// Returns the declared name that looks like this one, or else this one. An older store may have two
// that look alike, and each of those stands for itself.
pub fn Trees.as_declared(self, kind: Kind, typed: Text) -> Text {
  tree = @of_kind(kind)
  if tree.nodes.has(typed) { typed } else { tree.names_by_look.get(look_of(typed)) else typed }
}

// Returns whether any of the nodes is new. Naming one again in the same place changes nothing.
pub fn Trees.add(edit self, branches: Branches) -> Bool {
  // A license keeps paths, so a name that moved would escape the licenses that cover it.
  claim every kind: Kind {
    every name: Text {
      if (old self).node(kind, name) is some(node) { @node(kind, name) == node }
    }
  }

  // A new place or use is inside its parent, and so inside the licenses that cover that.
  claim if succeeds and branches.parent is some(parent) {
    @node(branches.kind, parent) is some(above)
      and every name in branches.names { @node(branches.kind, name) == above + [name] }
  }

  claim @adds_no_twin(old self)
  claim if fails { identical(self, old self) }

  kind = branches.kind
  above: Node = if branches.parent is some(parent) { @find(kind, parent) } else { [] }
  edit tree = @of_kind(kind)
  for name in branches.names {
    if tree.nodes.get(name) is some(node) and node != child_of(above, name) {
      fail TreeError.elsewhere(kind, name)
    }
  }

  size_before = tree.nodes.size
  for name in branches.names {
    tree.nodes[name] = child_of(above, name)
    _ = tree.names_by_look.get_or_insert(look_of(name), name)
    if branches.parent is some(parent) { tree.parents.add(parent) }
  }

  tree.nodes.size > size_before
}

fn child_of(parent: Node, name: Text) -> Node { parent + [name] }

// Returns what to add to empty trees to make these ones.
pub fn Trees.branches(self) -> List<Branches> {
  var all = List<Branches>()
  for kind in Kind.all {
    for name, node in @of_kind(kind).nodes {
      parent: Text? = node.get(node.size - 2)
      if edit all.last() is some(last) and last.kind == kind and last.parent == parent {
        last.names.push(name)
      } else {
        all.push(Branches { kind, names: [name], parent })
      }
    }
  }

  all
}

// Names one place or use. One that has listed parts stands for whatever is in none of them.
pub fn Trees.describe(self, kind: Kind, node: Node) -> Text {
  name = node.last() else panic("a license covers only named nodes")
  if @of_kind(kind).parents.has(name) { "the rest of {name}" } else { name }
}

// Given one right that two scopes share, returns the most concrete one: at a place and a use that
// have no listed parts, if they share any such right.
pub fn Trees.most_concrete(self, a: Scope, b: Scope, shared: Right) -> Right {
  claim if covers(a, shared) and covers(b, shared) { covers(a, result) and covers(b, result) }

  (places, wider_places) = @territories.leaves_and_parents(a.granted.places, b.granted.places)
  (uses, wider_uses) = @uses.leaves_and_parents(a.granted.uses, b.granted.uses)
  shared_right_among(a, b, places, uses)
    else shared_right_among(a, b, places + wider_places, uses + wider_uses)
    else shared
}

// Returns the nodes that are in both sets of branches.
fn Tree.leaves_and_parents(self, a: [Node], b: [Node]) -> (List<Node>, List<Node>) {
  var leaves = List<Node>(), parents = List<Node>()
  for name, node in @nodes {
    if not is_under(node, a) or not is_under(node, b) { continue }
    if @parents.has(name) { parents.push(node) } else { leaves.push(node) }
  }

  (leaves, parents)
}

// The user's trees of territories and uses. They only grow, and a node never moves.
//
// Pictures are declared here too, as a tree with no branches. Otherwise a misspelled picture would
// count as a new one, and its license would escape every check.
import ./scope { Node, Right, Scope, covers, is_under, shared_right_among }
import ./spelling { are_too_alike, caseless_key, same_name_key, too_alike_key }

pub type Kind = territory | use | picture

// Nodes to add, below `parent` or else at the top.
pub data Branches { kind: Kind, names: List<Text>, parent: Text? = none }

pub type TreeError =
  | unknown(Kind, name: Text)
  | elsewhere(Kind, name: Text)
  | capitals(Kind, name: Text, first: Text)
  | too_alike(Kind, name: Text, first: Text)

TreeError is Shown {
  fn text(self) -> Text {
    match self {
      :unknown(kind, name) => "there is no {kind.name} named {name}"
      :elsewhere(kind, name) => "the {kind.name} {name} is already somewhere else in its tree"
      :capitals(kind, name, first) => "the {kind.name} {name} differs only in capitals from {first}"
      :too_alike(kind, name, first) => "the {kind.name} {name} looks too much like {first}"
    }
  }
}

type Tree {
  nodes: Map<Text, Node> = Map(),  // By name, with each parent before its children.
  parents: Set<Text> = Set(),
  // These two have the first name that was declared with each key.
  by_same_name_key: Map<Text, Text> = Map(),
  by_too_alike_key: Map<Text, Text> = Map(),
}
  claim every name, _ in @nodes { @by_too_alike_key.has(too_alike_key(name)) }
  claim every key, name in @by_too_alike_key { @nodes.has(name) and too_alike_key(name) == key }

pub type Trees { territories: Tree = Tree {}, uses: Tree = Tree {}, pictures: Tree = Tree {} }

pub fn Trees.new() -> Trees { Trees {} }

fn Trees.of_kind(self, kind: Kind) -> edit Tree {
  match kind {
    :territory => @territories
    :use => @uses
    :picture => @pictures
  }
}

spec fn Trees.node(self, kind: Kind, name: Text) -> Node? { @of_kind(kind).nodes.get(name) }

pub fn Trees.find(self, kind: Kind, name: Text) -> Node {
  claim if @node(kind, name) is some(node) { succeeds and result == node } else { fails }

  @of_kind(kind).nodes.get(name) else fail TreeError.unknown(kind, name)
}

// True if no name that's been added is too like another of its kind.
pub spec fn Trees.adds_none_too_alike(self, before: Trees) -> Bool {
  every kind: Kind {
    every name, _ in @of_kind(kind).nodes {
      before.of_kind(kind).nodes.has(name)
        or every other, _ in @of_kind(kind).nodes { not are_too_alike(name, other) }
    }
  }
}

// Returns the name as it was declared, or as it was typed if it's new. An older store may have
// declared two spellings of the same name, and each of those stands for itself.
pub fn Trees.as_declared(self, kind: Kind, typed: Text) -> Text {
  tree = @of_kind(kind)
  if tree.nodes.has(typed) {
    typed
  } else {
    tree.by_same_name_key.get(same_name_key(typed)) else typed
  }
}

// Returns whether any of the nodes is new. Naming one again in the same place changes nothing.
//
// A new name is refused if it's too like another, unless `allow_too_alike` is set.
pub fn Trees.add(edit self, branches: Branches, allow_too_alike: Bool = false) -> Bool {
  // A license keeps paths, so a name that moved would escape the licenses that cover it.
  claim every kind: Kind {
    every name: Text {
      if (old self).node(kind, name) is some(node) { @node(kind, name) == node }
    }
  }

  // A new place or use is inside its parent, and so inside the licenses that cover that.
  claim if succeeds and branches.parent is some(parent) {
    @node(branches.kind, parent) is some(above)
      and every name in branches.names { @node(branches.kind, name) == above + [name] }
  }

  claim allow_too_alike or @adds_none_too_alike(old self)

  // Nothing else is refused, so a log with names that are too alike still replays.
  claim fails
    == not ((old self).fits(branches)
      and (allow_too_alike or not (old self).any_too_alike(branches)))
  claim if fails { identical(self, old self) }

  kind = branches.kind
  above: Node = if branches.parent is some(parent) { @find(kind, parent) } else { [] }
  edit tree = @of_kind(kind)
  for name in branches.names {
    if tree.nodes.get(name) is some(node) and node != child_of(above, name) {
      fail TreeError.elsewhere(kind, name)
    }
  }

  if not allow_too_alike { tree.check_none_too_alike(branches) }

  size_before = tree.nodes.size
  tree.insert(branches, above)
  tree.nodes.size > size_before
}

fn Tree.insert(edit self, branches: Branches, above: Node) {
  claim every name: Text {
    @nodes.get(name)
      == if branches.names.has(name) { some(above + [name]) } else { (old @nodes).get(name) }
  }

  for at, name in branches.names {
    invariant every other: Text {
      @nodes.get(other)
        == if branches.names[..at].has(other) {
          some(above + [other])
        } else {
          (old @nodes).get(other)
        }
    }

    @nodes[name] = child_of(above, name)
    _ = @by_same_name_key.get_or_insert(same_name_key(name), name)
    _ = @by_too_alike_key.get_or_insert(too_alike_key(name), name)
    if branches.parent is some(parent) { @parents.add(parent) }
  }
}

// True if the parent is declared, and none of the names is anywhere but just below it.
spec fn Trees.fits(self, branches: Branches) -> Bool {
  top: Node = []
  place = if branches.parent is some(parent) { @node(branches.kind, parent) } else { some(top) }
  above = place else return false
  every name in branches.names {
    if @node(branches.kind, name) is some(node) { node == above + [name] }
  }
}

spec fn Trees.any_too_alike(self, branches: Branches) -> Bool {
  @of_kind(branches.kind).any_too_alike(branches.names)
}

// True if one of the names is new, and is too like a declared name or another of these.
spec fn Tree.any_too_alike(self, names: [Text]) -> Bool {
  any name in names {
    not @nodes.has(name)
      and ((any other, _ in @nodes { are_too_alike(name, other) })
        or any other in names { are_too_alike(name, other) })
  }
}

fn Tree.check_none_too_alike(self, branches: Branches) {
  claim fails == @any_too_alike(branches.names)

  var new_by_key = Map<Text, Text>()
  for at, name in branches.names {
    invariant every key, first in new_by_key {
      branches.names.has(first) and too_alike_key(first) == key
    }

    invariant every done in branches.names[..at] {
      @nodes.has(done)
        or (not @by_too_alike_key.has(too_alike_key(done))
          and new_by_key.get(too_alike_key(done)) == done)
    }

    if @nodes.has(name) { continue }
    key = too_alike_key(name)
    first = @by_too_alike_key.get(key) else new_by_key.get_or_insert(key, name)
    if first != name { fail @too_alike_error(branches.kind, name, first) }
  }
}

// An older store may have several names that are too like this one. One that differs only in
// capitals is named before any other.
fn Tree.too_alike_error(self, kind: Kind, name: Text, first: Text) -> TreeError {
  key = caseless_key(name)
  known = @nodes.keys() + [first]
  closest =
    known.first_where(other => caseless_key(other) == key) else return :too_alike(kind, name, first)
  :capitals(kind, name, closest)
}

fn child_of(parent: Node, name: Text) -> Node { parent + [name] }

// Returns what to add to empty trees to make these ones.
pub fn Trees.branches(self) -> List<Branches> {
  var all = List<Branches>()
  for kind in Kind.all {
    for name, node in @of_kind(kind).nodes {
      parent: Text? = node.get(node.size - 2)
      if edit all.last() is some(last) and last.kind == kind and last.parent == parent {
        last.names.push(name)
      } else {
        all.push(Branches { kind, names: [name], parent })
      }
    }
  }

  all
}

// Names one place or use. One that has listed parts stands for whatever is in none of them.
pub fn Trees.describe(self, kind: Kind, node: Node) -> Text {
  name = node.last() else panic("a license covers only named nodes")
  if @of_kind(kind).parents.has(name) { "the rest of {name}" } else { name }
}

// True if neither the right's place nor its use has listed parts.
pub fn Trees.is_concrete(self, right: Right) -> Bool {
  not @territories.has_parts(right.place) and not @uses.has_parts(right.use)
}

fn Tree.has_parts(self, node: Node) -> Bool { node.last() is some(name) and @parents.has(name) }

// Given one right that two scopes share, returns the most concrete one: at a place and a use that
// have no listed parts, if they share any such right.
pub fn Trees.most_concrete(self, a: Scope, b: Scope, shared: Right) -> Right {
  claim if covers(a, shared) and covers(b, shared) { covers(a, result) and covers(b, result) }

  (places, wider_places) = @territories.leaves_and_parents(a.granted.places, b.granted.places)
  (uses, wider_uses) = @uses.leaves_and_parents(a.granted.uses, b.granted.uses)
  shared_right_among(a, b, places, uses)
    else shared_right_among(a, b, places + wider_places, uses + wider_uses)
    else shared
}

// Returns the nodes that are in both sets of branches.
fn Tree.leaves_and_parents(self, a: [Node], b: [Node]) -> (List<Node>, List<Node>) {
  var leaves = List<Node>(), parents = List<Node>()
  for name, node in @nodes {
    if not is_under(node, a) or not is_under(node, b) { continue }
    if @parents.has(name) { parents.push(node) } else { leaves.push(node) }
  }

  (leaves, parents)
}

// The shape of a classification, without its names.

// A taxon is a species or any larger group. It's known by its position in the tree.
pub type Taxon = Size

pub const root = 0

// Every taxon comes after its parent, so there are no loops and every lineage ends at the root.
pub type Tree { parents: List<Taxon> }
  claim @parents.size >= 1
  claim every taxon in 1..@parents.size { @parents[taxon] < taxon }

// Returns a tree that has only its root.
pub fn Tree.new() -> Tree { Tree { parents: [root] } }

pub fn Tree.size(self) -> Size { @parents.size }

pub fn Tree.add(edit self, parent: Taxon) -> Taxon {
  require parent < @size()

  @parents.push(parent)
  @parents.size - 1
}

pub fn Tree.parent(self, taxon: Taxon) -> Taxon {
  require root < taxon < @size()
  claim result < taxon

  @parents[taxon]
}

// Whether `taxon` is `branch` or one of its descendants. The rules are all stated in these terms.
pub spec fn is_within(tree: Tree, taxon: Int, branch: Int) -> Bool {
  decreases max(taxon, 0)

  if taxon == branch { return true }
  root < taxon < tree.parents.size
    and branch < taxon
    and is_within(tree, tree.parents[taxon], branch)
}

pub proof fn within_is_transitive(tree: Tree, taxon: Taxon, inner: Taxon, outer: Taxon) {
  require is_within(tree, taxon, inner) and is_within(tree, inner, outer)
  claim is_within(tree, taxon, outer) and outer <= inner <= taxon
  decreases taxon

  if taxon != inner {
    within_is_transitive(tree, tree.parents[taxon], inner, outer)
  }
}

pub fn Tree.contains(self, branch: Taxon, taxon: Taxon) -> Bool {
  require taxon < @size()
  claim result == is_within(self, taxon, branch)

  var step = taxon
  while step > branch { step = @parent(step) }

  step == branch
}

pub fn Tree.common_ancestor(self, first: Taxon, second: Taxon) -> Taxon {
  require first < @size() and second < @size()
  claim result < @size()

  // The branches that hold the answer are just those that hold both, so none is deeper than it.
  claim every branch: Int {
    is_within(self, result, branch)
      == (is_within(self, first, branch) and is_within(self, second, branch))
  }

  var left = first, right = second
  while left != right {
    invariant every branch: Int {
      (is_within(self, left, branch) and is_within(self, right, branch))
        == (is_within(self, first, branch) and is_within(self, second, branch))
    }

    if left > right { left = @parent(left) } else { right = @parent(right) }
  }

  left
}

// Returns the taxa from the root down to this one, with both ends.
pub fn Tree.lineage(self, taxon: Taxon) -> List<Taxon> {
  claim every branch: Taxon { result.has(branch) == is_within(self, taxon, branch) }
  claim every later in 0..result.size {
    every earlier in 0..later { result[earlier] < result[later] }
  }

  var lineage: List<Taxon> = [taxon], step = taxon
  while step != root {
    invariant lineage.has(step) and lineage.last() == step
    invariant every later in 0..lineage.size {
      every earlier in 0..later { lineage[earlier] > lineage[later] }
    }

    invariant every branch: Taxon {
      is_within(self, taxon, branch) == (lineage.has(branch) or is_within(self, step, branch))
    }

    step = @parent(step)
    lineage.push(step)
  }

  lineage.reversed()
}

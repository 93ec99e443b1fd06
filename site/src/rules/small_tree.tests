// The tree that the rules are tested on. Its root holds an otter and a family, which has a genus
// of two species and a third species beside it.
import ./settling { Closeness, Match, Score }
import ./tree { Taxon, Tree, root }

pub const family = 1
pub const genus = 2
pub const trout = 3
pub const salmon = 4
pub const grayling = 5
pub const otter = 6

pub fn small_tree() -> Tree {
  var tree = Tree()
  for parent in [root, family, genus, genus, family, root] { _ = tree.add(parent) }
  tree
}

pub const usual = Closeness { min_score: 97, margin: 1 }

pub fn matches_of(scores: [(Taxon, Score)]) -> List<Match> {
  scores.map(((taxon, score)) => Match { taxon, score })
}

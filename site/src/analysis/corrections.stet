// Moves a taxon to another place in the classification.
import ../input/classification { Classification }
import ../rules/tree { Taxon, root }
import ./choices { Choices, Correction }
import ./taxonomy { Taxonomy }

// A correction can stop working when the data changes, or when another is taken back.
pub type Effect = applied | names_missing | makes_loop

pub fn effect_of(taxonomy: Taxonomy, key: Str, correction: Correction) -> Effect {
  taxon = taxonomy.find(key) else return :names_missing
  parent = taxonomy.find(correction.parent) else return :names_missing
  if taxonomy.tree.parent(taxon) == parent { :applied } else { :makes_loop }
}

pub fn is_corrected(taxonomy: Taxonomy, choices: Choices, key: Str) -> Bool {
  choices.corrections.get(key) is some(correction)
    and effect_of(taxonomy, key, correction) == :applied
}

pub fn can_move(taxonomy: Taxonomy, taxon: Taxon, parent: Taxon) -> Bool {
  not taxonomy.tree.contains(taxon, parent) and taxonomy.tree.parent(taxon) != parent
}

// `taxonomy` is `classification` as `choices` has corrected it so far.
pub fn correct(
  edit choices: Choices,
  classification: Classification,
  taxonomy: Taxonomy,
  taxon: Taxon,
  parent: Taxon,
) {
  require can_move(taxonomy, taxon, parent)

  // A correction that's held back by a loop could spring to life with this one, so it goes.
  (node, parent_node) = (taxonomy.node(taxon), taxonomy.node(parent))
  choices.corrections.retain(
    (key, correction) => key != node.key and effect_of(taxonomy, key, correction) != :makes_loop
  )
  if classification[node.key].parent != parent_node.key {
    choices.corrections[node.key] = Correction {
      name: node.name.latin,
      parent: parent_node.key,
      parent_name: parent_node.name.latin,
    }
  }
}

// What a checklist has found in the tree, and what it hasn't.
import extra/code_view { Code }
import ../analysis/choices { Checklist }
import ../analysis/checklist_lookup { ChecklistLookup }
import ../state

const most_named = 5

pub view ChecklistNotes(checklist: Checklist, lookup: ChecklistLookup) {
  var shows_all = false
  missing = lookup.missing

  <div class="checklist-notes">
    if not checklist.names.is_empty() {
      <p class="caveat">"{lookup.named.size.with_noun("taxon", "taxa")} found"</p>
    }
    for key, group in checklist.groups key key {
      if state.study.taxonomy.find(key) is none {
        <p class="caveat warning">"{group} isn't in this data, so it covers nothing."</p>
      }
    }
    if missing.size > most_named {
      <p class="caveat warning">"{missing.size.with_commas()} names not found"</p>
      <button
        type="button"
        class="link"
        aria-expanded={@shows_all}
        on.click={@shows_all = not @shows_all}
      >
        if @shows_all { "Hide the names" } else { "Show the names" }
      </button>
      if @shows_all {
        <Code text={missing.join("\n")} title="Not found" line_numbers={false}/>
      }
    } else if not missing.is_empty() {
      <p class="caveat warning">
        "{missing.size.with_noun("name", "names")} not found: {missing.join(", ")}"
      </p>
    }
  </div>
}

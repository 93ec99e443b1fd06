// Puts the species named on the clipboard.
import icons { Icon }
import widgets/toasts
import ../analysis/short_list { short_list }
import ../copier { Copier }
import ../state

pub view CopyButton() {
  live count = state.species_count.found

  <button class="end" disabled={@count == 0} on.click={await copy_species(@count)}>
    <Icon name={icons.clipboard_copy}/>"Copy the species"
  </button>
}

fn copy_species(count: Int) {
  // Every change to her work is saved, so this rules them out.
  claim never uses Storage

  if await Copier.write(short_list(state.study, state.report, state.shown_sample)) is :copied {
    toasts.show("Copied {count.with_commas()} species.", kind: :success)
  } else {
    toasts.show("The list couldn't be copied, since the browser refused.", kind: :error)
  }
}

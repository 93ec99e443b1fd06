// The panel that explains whatever is selected.
import icons { Icon }
import ../../focus { Selection }
import ./sequence_panel { SequencePanel }
import ./taxon_panel { TaxonPanel }
import ./tray_panel { TrayPanel }

pub view Inspector(selection: Selection) {
  <section class="panel inspector" aria-label="Selection" tabindex="-1">
    <button class="ghost icon small close" aria-label="Close" on.click={focus.clear()}>
      <Icon name={icons.x}/>
    </button>
    match selection {
      :taxon(taxon) => <TaxonPanel taxon={taxon}/>
      :sequence(sequence) => <SequencePanel sequence={sequence}/>
      :tray(tray) => <TrayPanel tray={tray}/>
    }
  </section>
}

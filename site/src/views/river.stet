// The tree, drawn as a river. A channel is wider the more reads flow down it.
import icons { Icon }
import ../analysis/close_matches { candidates_of }
import ../analysis/grounds { grounds_of }
import ../focus
import ../river/beads { Bead, Tray, most_beads, string_beads, tray_middle, tray_width }
import ../river/captions { Caption }
import ../river/layout { Layout, Stop, label_width, row_height }
import ../river/trails { can_be_dotted, trail }
import ../rules/tree { Taxon, root }
import ../state
import ../words { reads_text }

live layout = Layout(state.study, focus.top)
live beads = string_beads(state.study, state.report, @layout)

live lit = trail_of(focus.selection) else Set()
live dots_trails = can_be_dotted(@layout, @lit.keys())

live dots_exclusions =
  can_be_dotted(@layout, @layout.stops.keys().filter(taxon => state.study.is_ruled_out(taxon)))

fn trail_of(selection: focus.Selection?) -> Set<Taxon>? {
  (place, candidates) = match try selection {
    :taxon(taxon) => (taxon, (try state.report.findings.get(taxon)).candidates)
    :sequence(sequence) => (
      try state.study.rows[sequence].placement.outcome.taxon(),
      candidates_of(state.study, [sequence]),
    )
    :tray(_) => return none
  }

  trail(@layout, state.study.taxonomy, place, candidates)
}

// Scrolls to where a taxon is drawn, if it is.
pub fn scroll_to_taxon(taxon: Taxon) {
  Window.scroll_into_view("stop-{@layout.stop_for(state.study.taxonomy, taxon) else return}")
}

pub view River() {
  task follow_selection {
    restart on focus.selection_key

    if focus.selection is some(:taxon(taxon)) { scroll_to_taxon(taxon) }
  }

  <figure class="river">
    if focus.top != root {
      <p class="zoomed">
        "Showing only {state.study.taxonomy.latin(focus.top)}. "
        <button class="link" on.click={focus.zoom(root)}>"Show the whole tree"</button>
      </p>
    }
    <p class="swipe">"← Scroll sideways for the larger groups"</p>
    <div class="banks">
      <svg
        viewBox="0 0 {@layout.width} {@layout.height}"
        style.min-width="{@layout.width * 0.75}px"
        role="group"
        aria-label="Tree of organisms"
      >
        <Headings/>
        for tray in Tray.all { <TrayBox tray={tray}/> }
        for taxon, stop in @layout.stops key state.study.taxonomy.node(taxon).key {
          <Channel taxon={taxon} stop={stop}/>
        }
        for taxon in @lit {
          <path
            class="trail"
            class.dotted={@dots_trails}
            d={@layout.channel(@layout.stops[taxon])}
          />
        }
        for taxon in @layout.stops.keys().sorted() key state.study.taxonomy.node(taxon).key {
          <Station taxon={taxon} stop={@layout.stops[taxon]}/>
        }
        for bead in @beads { <BeadMark bead={bead}/> }
      </svg>
    </div>
    <Legend/>
  </figure>
}

view Headings() {
  <g class="headings" aria-hidden="true">
    for i, column in @layout.columns key i {
      if column.rank.is_empty() { continue }
      <text x={column.x} y="82" text-anchor="middle">{column.rank}</text>
      <line x1={column.x} x2={column.x} y1="90" y2={@layout.height - 10.0}/>
    }
    <text x={@layout.width - 16.0} y="82" text-anchor="end">"reads"</text>
  </g>
}

view TrayBox(tray: Tray) {
  reads = if tray == :unassigned {
    state.report.ledger.unassigned()
  } else {
    state.report.ledger.filtered()
  }

  <Pressable class="tray" target={:tray(tray)} label="{tray.title}, {reads_text(reads)}">
    <rect
      class="plate"
      x={tray.left}
      y={tray_middle - 19.0}
      width={tray_width}
      height="38"
      rx="19"
    />
    <text x={tray.left + 18.0} y={tray_middle + 4.5}>
      {tray.title} <tspan class="count" dx="8">" {reads.with_commas()}"</tspan>
    </text>
  </Pressable>
}

view Channel(taxon: Taxon, stop: Stop) {
  reads = state.report.within.get(taxon) else return
  width = if reads == 0 {
    1.0
  } else {
    1.5 + 30.0 * (F64(reads) / F64(state.report.within[focus.top])).sqrt()
  }

  <path
    class="channel"
    class.dry={reads == 0}
    class.excluded={state.study.is_ruled_out(taxon)}
    class.dotted={state.study.is_ruled_out(taxon) and @dots_exclusions}
    d={@layout.channel(stop)}
    stroke-width={width}
  />
}

view Station(taxon: Taxon, stop: Stop) {
  caption = Caption(state.study, state.report, taxon, stop)
  name = state.study.taxonomy.node(taxon).name

  <g
    class="station"
    class.lit={@lit.has(taxon)}
    class.fork={stop.is_fork()}
    class.wet={caption.reads > 0}
    class.ambiguous={caption.is_ambiguous}
    class.excluded={caption.is_excluded}
    style.transform="translate({stop.x}px, {stop.y}px)"
  >
    <Pressable
      target={:taxon(taxon)}
      label="{name.latin}, {reads_text(caption.reads)}{caption.remarks()}"
    >
      if stop.is_fork() {
        <Fork caption={caption} is_italic={name.is_italic()}/>
      } else {
        <Tip caption={caption} is_italic={name.is_italic()}/>
      }
      <circle id="stop-{taxon}" class="joint" r="2.5"/>
    </Pressable>
  </g>
}

view Fork(caption: Caption, is_italic: Bool) {
  <circle class="plate" r="16"/>
  <text class="name" class.italic={is_italic} x="4" y="-17" text-anchor="end">{caption.latin}</text>
  if caption.reads > 0 {
    <text class="count" x="18" y="4.5">{caption.reads.with_commas()}</text>
  }
  <Marks caption={caption} x={9.0} y={-22.0}/>
}

view Tip(caption: Caption, is_italic: Bool) {
  <rect
    class="plate"
    x="-16"
    y={row_height / -2.0}
    width={label_width + 8.0}
    height={row_height}
    rx="12"
  />
  <text x="20" y="4.5">
    <tspan class="name" class.italic={is_italic}>{caption.latin}</tspan>
    <tspan class="note" dx="4">" {caption.note}"</tspan>
  </text>
  if caption.reads > 0 {
    <text class="count" x={label_width - 16.0} y="4.5" text-anchor="end">
      {caption.reads.with_commas()}
    </text>
  }

  digits = F64(caption.reads.with_commas().size)

  <Marks caption={caption} x={label_width - 36.0 - 7.5 * max(digits, 6.0)} y={0.0} step={-16.0}/>
}

view Marks(caption: Caption, x: F64, y: F64, step: F64 = 16.0) {
  trace_x = if caption.is_dependent { x + step } else { x }
  newcomer_x = if caption.has_trace { trace_x + step } else { trace_x }

  if caption.is_dependent {
    <Icon name={icons.scissors} class="dependent" x={x} y={y - 7.0} width="14" height="14"/>
  }
  if caption.has_trace {
    <Icon name={icons.flask_conical} class="trace" x={trace_x} y={y - 7.0} width="14" height="14"/>
  }
  if caption.is_newcomer {
    <Icon name={icons.flag} class="newcomer" x={newcomer_x} y={y - 7.0} width="14" height="14"/>
  }
}

// The Sequences tab offers the same choice to the keyboard, so beads aren't tab stops.
view BeadMark(bead: Bead) {
  grounds = grounds_of(state.study, [bead.sequence])
  remark = if bead.is_dependent { ", depends on {grounds.in_brief()}" } else { "" }
  label = "{state.study.sequences[bead.sequence].name}, {reads_text(bead.reads)}{remark}"

  <circle
    class="bead {bead.kind.name}"
    class.by-exclusion={bead.is_dependent}
    class.selected={focus.selection == :sequence(bead.sequence)}
    role="button"
    tabindex="-1"
    aria-label={label}
    data-tip={label}
    r={bead.radius}
    style.transform="translate({bead.x}px, {bead.y}px)"
    on.click={focus.select(:sequence(bead.sequence))}
    on.keydown.enter={focus.select(:sequence(bead.sequence))}
  />
}

view Pressable(target: focus.Selection, label: Str, children: view(), ...g) {
  <g
    ...
    role="button"
    tabindex="0"
    aria-label={label}
    aria-pressed={focus.selection == target}
    on.click={focus.select(target)}
    on.keydown.enter={focus.select(target)}
    on.keydown.space.prevent={focus.select(target)}
  >
    children()
  </g>
}

view Legend() {
  <figcaption>
    <span>"A bead is one sequence, sized by its reads."</span>
    if @beads.any(bead => bead.is_in_crowd) {
      <span>"A crowded place shows its {most_beads} largest."</span>
    }
    <span><i class="dot species"></i>"Reached a species"</span>
    <span><i class="dot ambiguous"></i>"Ambiguous"</span>
    <span class="dependent">
      <Icon name={icons.scissors}/>
      "Depends on an exclusion{if state.has_checklist { " or the checklist" } else { "" }}"
    </span>
    <span class="trace"><Icon name={icons.flask_conical}/>"Found in blanks"</span>
    if state.has_checklist {
      <span class="newcomer"><Icon name={icons.flag}/>"Not on the checklist"</span>
    }
  </figcaption>
}

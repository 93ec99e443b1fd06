import widgets/tabs
import ./focus { Tab }
import ./views/balance { Balance }
import ./views/inspector/inspector { Inspector }
import ./views/questions { Questions }
import ./views/river { River }
import ./views/species_list { SpeciesList }

view Page() {
  <div class="page">
    <header class="masthead">
      <hgroup>
        <h1>"Where the DNA reads settle"</h1>
        <p>
          "Each sequence drifts as far down the tree as its matches allow. Rule out what can't live here, and watch it move."
        </p>
      </hgroup>
    </header>
    <Balance/>
    <div class="bench">
      <Workspace/>
      <Sidebar/>
    </div>
  </div>
}

view Workspace() {
  <main>
    <tabs.Tabs
      id="views"
      aria-label="Views"
      items={Tab.all}
      selected={focus.tab}
      on.select={focus.show_tab(value)}
    >
      view label(tab) { {tab.title} }
    </tabs.Tabs>
    <tabs.Panel id="views">
      match focus.tab {
        :tree => <River/>
        :species => <SpeciesList/>
      }
    </tabs.Panel>
  </main>
}

view Sidebar() {
  <aside>
    if focus.selection is some(selection) {
      <Inspector key={selection} selection={selection}/>
    } else {
      <Questions/>
    }
  </aside>
}

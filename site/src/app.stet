import ./views/balance { Balance }
import ./views/species_list { SpeciesList }

view Page() {
  <div class="page">
    <header class="masthead">
      <hgroup>
        <h1>"Where the DNA reads settle"</h1>
        <p>
          "Each sequence sinks as deep into the tree as its matches allow. Rule out what can't live here, and watch it move."
        </p>
      </hgroup>
    </header>
    <Balance/>
    <main><SpeciesList/></main>
  </div>
}

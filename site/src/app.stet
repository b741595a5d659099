import ./library
import ./rules/trail { Trail }
import ./views/catalog { Catalog }
import ./views/rows { Rows }

view Page() {
  var center_id = "school_results"

  <div class="page">
    <header class="masthead">
      <img src="/logo.svg" alt="" width="44" height="44"/>
      <hgroup>
        <h1>"Can These Datasets Join?"</h1>
        <p>
          "Hop between tables through the codes they share, and see what each hop does to your rows."
        </p>
      </hgroup>
    </header>
    <Catalog center_id={@center_id} on.pick={@center_id = value}/>
    <main>
      if library.all.find(@center_id) is some(center) {
        <section class="panel">
          <Rows key={center.id} walked={Trail(center)} label={center.name}/>
        </section>
      }
    </main>
  </div>
}

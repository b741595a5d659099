import widgets/toasts
import widgets/tooltips
import ./journey
import ./views/adding { AddButton }
import ./views/catalog { Catalog }
import ./views/combined { CombinedPanel }
import ./views/crumbs { Crumbs, show_on_map }
import ./views/itinerary { TrailPanel }
import ./views/map { MapPanel }
import ./views/question { Question }

view Page() {
  <div class="page">
    <header class="masthead">
      <img src="/logo.svg" alt="" width="44" height="44"/>
      <hgroup>
        <h1>"Can These Datasets Join?"</h1>
        <p>
          "Hop between tables through the codes they share, and see what each hop does to your rows."
        </p>
      </hgroup>
      <AddButton/>
    </header>
    <Catalog center_id={journey.center.id} on.pick={show_on_map(value)}/>
    <main>
      <Question/>
      <Crumbs/>
      <MapPanel/>
      <TrailPanel/>
      <CombinedPanel walked={journey.whole}/>
    </main>
    <toasts.ToastList/>
    <tooltips.Tooltips delay={0s}/>
  </div>
}

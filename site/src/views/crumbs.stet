// A bar that stays in view, with the trail's stops and their row counts.
import icons { Icon }
import ../journey

pub view Crumbs() {
  <div class="bar">
    <nav class="crumbs" aria-label="Stops on your trail">
      for stop, visited in journey.whole.tables key visited.id {
        if stop > 0 { <Icon name={icons.chevron_right}/> }
        <button
          class="plain"
          aria-pressed={visited.id == journey.center.id}
          on.click={show_on_map(visited.id)}
        >
          "{visited.name} " <b>{journey.stages[stop].rows.size.with_commas()}</b>
        </button>
      }
    </nav>
    <button class="ghost small" disabled={not journey.can_undo} on.click={journey.take_back()}>
      <Icon name={icons.undo_2}/>"Undo"
    </button>
    <button class="ghost small" on.click={go_to("combined")}>
      <Icon name={icons.arrow_down}/>"Go to the combined table"
    </button>
  </div>
}

pub fn show_on_map(id: Str) {
  journey.center_on(id)
  reveal_map()
}

pub fn reveal_map() { Window.scroll_into_view("map-title") }

pub fn go_to(panel: Str) {
  Window.focus(panel)
  Window.scroll_to(panel)
}

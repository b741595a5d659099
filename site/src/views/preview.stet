// A hop from the center, to try out before it's taken.
import ../journey
import ../rules/atlas { Neighbor }
import ../rules/trail
import ./crumbs { reveal_map }
import ./hop { HopDetails }
import ./modal { Modal }

pub view Preview(neighbor: Neighbor, on.close) {
  var step = neighbor.step_from(journey.center_stop)
  live is_too_large = journey.base.forecast(@step, neighbor.target).after > trail.max_rows

  fn accept() {
    journey.hop(@step)
    on.close()
    reveal_map()
  }

  <Modal title="{journey.center.name} → {neighbor.target.name}" on.close={on.close()}>
    <HopDetails
      before={journey.base}
      step={@step}
      target={neighbor.target}
      on.revise={@step = value}
    />
    <footer class="row">
      if @is_too_large {
        <p class="lost">"A combined table can have up to {trail.max_rows.with_commas()} rows."</p>
      }
      <button class="primary end" disabled={@is_too_large} on.click={accept()}>
        "Take this hop"
      </button>
    </footer>
  </Modal>
}

// The screen where the two drawings meet.
import extra/zoomable { Zoomable }
import ./awaited_requests { AwaitedRequests }
import ./badges { FlawAlert }
import ./comparison { Verdict }
import ./desk
import ./diagram { Diagram }
import ./example
import ./finding_panel { FindingPanel }
import ./findings_table { FindingsTable }
import ./order { Order }
import ./plan_dialog { NoPlan, PlanDialog }
import ./screens
import ./wording

pub view CompareScreen() {
  // The choice stays put when its dimension is settled, so that the inspector sees the result.
  var chosen = desk.compared.unsettled().first()?.dimension.number
  live selected = desk.compared.findings.first_where(it => it.dimension.number == @chosen)
    else desk.compared.findings.first()

  // On a narrow screen the panel is below the table, and would change out of sight.
  fn pick_row(number: Int) {
    @chosen = number
    if Window.matches_media("(max-width: 70rem)") { reveal_panel() }
  }

  action reveal_panel() {
    restart if running

    await next_draw()
    Window.scroll_into_view("finding")
  }

  if desk.order.buyer.is_empty() {
    <NothingToCompare/>
    return
  }

  <div class="compare">
    <div class="overview">
      <Summary/>
      <div class="panel board">
        <Zoomable label="Diagram">
          <Diagram selected={@selected} on.select={@chosen = value}/>
        </Zoomable>
      </div>
      <FindingsTable selected={@selected?.dimension.number} on.select={pick_row(value)}/>
    </div>
    if @selected is some(finding) {
      <FindingPanel key={finding.dimension.number} finding={finding}/>
    }
  </div>
}

view NothingToCompare() {
  <div class="panel empty">
    <h2>{wording.headline(desk.compared)}</h2>
    <p>"Name the points along the instrument, and enter the dimensions from both drawings."</p>
    <button class="primary" on.click={screens.show(:drawings)}>"Enter the drawings"</button>
  </div>
}

fn start_own_order() {
  desk.add_order(Order())
  screens.show(:drawings)
}

view Summary() {
  var shows_plan = false

  <header class="summary">
    <h2 aria-live="polite">{wording.headline(desk.compared)}</h2>
    <ul class="tally">
      for verdict in Verdict.all {
        count = desk.compared.count(verdict)
        if count > 0 { <li data-verdict={verdict}>"{verdict.label}: {count}"</li> }
      }
    </ul>
    <div class="row">
      if desk.compared.flaw is none {
        <button
          class="small"
          class.primary={not desk.compared.is_agreed()}
          on.click={@shows_plan = true}
        >
          "Plan the whole order"
        </button>
      }
      if desk.compared.is_agreed() {
        <button class="primary small" on.click={screens.show(:sheet)}>"Go to the sheet"</button>
      }
    </div>
  </header>
  if desk.order == example.forceps() {
    <p class="invitation">
      "This is an example. Pick a dimension to see the chain behind it, or "
      <button class="link" on.click={start_own_order()}>"enter your own drawings"</button>
      "."
    </p>
  }
  <FlawAlert flaw={desk.compared.flaw}/>
  if desk.compared.flaw is not none { <NoPlan/> }
  <AwaitedRequests/>
  if @shows_plan { <PlanDialog on.close={@shows_plan = false}/> }
}

// Shows all that the plan would do to the order, and lets the inspector accept it.
import fields
import extra/data_table
import widgets/dialog
import ./badges { MovedMark, Tag, VerdictBadge }
import ./comparison { Comparison, Finding }
import ./desk
import ./dimensions { Side, WorkshopDimension }
import ./notation
import ./order { Order }
import ./plan
import ./wording

pub view PlanDialog(on.close) {
  live planned = plan.plan_for(desk.order)

  fn accept(after: Order) {
    desk.adopt(after)
    on.close()
  }

  <dialog.Dialog class="plan" aria-label="The plan" on.close={on.close()}>
    <div class="stack">
      <h2 tabindex="-1" autofocus>"The plan"</h2>
      if @planned is some(after) { <Contents after={after}/> } else { <NoPlan/> }
      <footer>
        if @planned is some(after) and after != desk.order {
          <button on.click={on.close()}>"Cancel"</button>
          <button class="primary" on.click={accept(after)}>"Accept the plan"</button>
        } else {
          <button on.click={on.close()}>"Close"</button>
        }
      </footer>
    </div>
  </dialog.Dialog>
}

pub view NoPlan() {
  <p class="note">"There's no plan until the workshop's figures are put right."</p>
}

view Contents(after: Order) {
  live compared = comparison.compare(after)

  if after == desk.order {
    <p class="outcome">"The plan finds nothing to change."</p>
    <LeftOpen compared={@compared}/>
    return
  }

  requested =
    after.buyer.filter(it => not desk.order.buyer.has(it)).map(it => Side.buyer.tag(it.number))

  <p class="outcome">
    "With this plan: {wording.headline(@compared)}."
    if not requested.is_empty() { " It asks the buyer to concede {wording.listed(requested)}." }
  </p>
  <LeftOpen compared={@compared}/>
  <h3>"Changes for the workshop, in mm"</h3>
  if after.workshop == desk.order.workshop {
    <p class="note">"There are none."</p>
  } else {
    <Changes after={after}/>
  }
  <h3>"The buyer's dimensions, with their worst cases in mm"</h3>
  <Effects compared={@compared}/>
}

view LeftOpen(compared: Comparison) {
  open = plan.left_open(compared.findings)

  if open.is_empty() { return }

  <div class="alert warning left-open">
    <b>"The plan can neither settle nor request these."</b>
    <ul>
      for finding in open key finding.dimension.number { <li>{wording.open_item(finding)}</li> }
    </ul>
  </div>
}

// The cells are drawn from the dimension that has this number.
data Line { number: Int, between: Text, before: Text = "", after: Text = "" }
Line is fields.Fields

fn columns() -> List<data_table.Column> {
  [
    data_table.column("between", "Dimension", sortable: false, cell_class: "wrap"),
    data_table.column("before", "Before", sortable: false, cell_class: "wrap"),
    data_table.column("after", "After", sortable: false, cell_class: "wrap"),
  ]
}

view Changes(after: Order) {
  live lines = after.workshop
    .filter(it => not desk.order.workshop.has(it))
    .map(it => Line { number: it.number, between: after.describe(it.span) })
  live table = data_table.table(@lines, line => "{line.number}", columns(), is_paged: false)

  <data_table.Table table={@table} label="Changes for the workshop" class="plan-changes">
    view cell(line, field) {
      match field {
        "between" => <Name side={:workshop} line={line}/>
        "before" => <Figures dimension={desk.order.workshop_dimension(line.number)}/>
        else => <Figures dimension={after.workshop_dimension(line.number)}/>
      }
    }
  </data_table.Table>
}

view Name(side: Side, line: Line) {
  <div class="between"><Tag side={side} number={line.number}/><span>{line.between}</span></div>
}

view Figures(dimension: WorkshopDimension?) {
  <div class="figures">
    if dimension is some(found) {
      <span>{notation.written(found.callout(), :mm)}</span>
      <small>{wording.in_mm(found.limits())}</small>
      <MovedMark dimension={found}/>
    } else {
      <span>"Not on the drawing"</span>
    }
  </div>
}

view Effects(compared: Comparison) {
  live lines =
    desk.order.buyer.map(it => Line { number: it.number, between: desk.order.describe(it.span) })
  live table = data_table.table(@lines, line => "{line.number}", columns(), is_paged: false)

  <data_table.Table table={@table} label="The buyer's dimensions" class="plan-effects">
    view cell(line, field) {
      before = desk.compared.finding(line.number) else return
      after = compared.finding(line.number) else return
      match field {
        "between" => <Name side={:buyer} line={line}/>
        "before" => <Standing finding={before} is_new_request={false}/>
        else => <Standing finding={after} is_new_request={before.dimension.concession is none}/>
      }
    }
  </data_table.Table>
}

view Standing(finding: Finding, is_new_request: Bool) {
  <div class="standing">
    <span>
      if finding.stack is some(stack) { {wording.in_mm(stack.range)} } else { "Unknown" }
    </span>
    <VerdictBadge verdict={finding.verdict}/>
    if finding.unsettled_concession() is some(asked) {
      if is_new_request {
        <small class="request">
          "Request {wording.in_inches(finding.dimension, asked.limits)}"
        </small>
      } else {
        <small>{wording.concession_remark(asked)}</small>
      }
    }
  </div>
}

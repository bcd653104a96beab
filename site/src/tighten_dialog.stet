// Lets the inspector tighten one workshop dimension by hand, and see the effect as she types.
import widgets/dialog
import ./badges { FlawAlert, Tag, VerdictBadge }
import ./comparison { Finding }
import ./desk
import ./dimensions { Side, WorkshopDimension }
import ./notation
import ./order { Order }
import ./variation_field { Reading, VariationField }
import ./wording

fn try_tightening(take order: Order, dimension: WorkshopDimension, text: Str) -> Reading<Order> {
  limits = match variation_field.read_limits(dimension.drawn.nominal, text, :mm) {
    :valid(read) => read
    :invalid(problem) => return :invalid(problem)
  }

  order.tighten(dimension.number, limits) catch refusal { return :invalid(refusal.explain()) }
  :valid(order)
}

// The buyer dimensions that rest on this link, now or after the change, as they'd be after it.
fn affected(after: Order, before: [Finding], number: Int) -> List<Finding> {
  comparison.compare(after).findings.filter(
    finding => not before.has(finding) or (finding.stack is some(stack) and stack.uses(number))
  )
}

pub view TightenDialog(dimension: WorkshopDimension, on.close) {
  var text = notation.variation(dimension.callout(), :mm)
  live trial = try_tightening(desk.order, dimension, @text)
  live title = "Tighten {Side.workshop.tag(dimension.number)}"

  fn save() {
    if @trial is :valid(after) {
      desk.adopt(after)
      on.close()
    }
  }

  fn restore() {
    desk.change(order => order.tighten(dimension.number, dimension.drawn.limits))
    on.close()
  }

  <dialog.Dialog aria-label={@title} on.close={on.close()}>
    <form on.submit={save()}>
      <hgroup>
        <h2>{@title}</h2>
        <p>
          "{desk.order.describe(dimension.span)}, drawn as {notation.written(dimension.drawn, :mm)} mm"
        </p>
      </hgroup>
      <VariationField
        text={edit @text}
        nominal={dimension.drawn.nominal}
        unit={:mm}
        problem={@trial.problem()}
      />
      if @trial is :valid(after) {
        <ul class="effects" aria-label="Effect on the buyer's dimensions">
          for finding in affected(after, desk.compared.findings, dimension.number)
              key finding.dimension.number {
            <li>
              <Tag side={:buyer} number={finding.dimension.number}/>
              <span>
                if finding.stack is some(stack) { "{wording.in_mm(stack.range)} mm" }
              </span>
              <VerdictBadge verdict={finding.verdict}/>
            </li>
          }
        </ul>
        <FlawAlert flaw={comparison.find_flaw(after)}/>
      }
      <footer>
        if dimension.tightened is not none {
          <button type="button" class="ghost" on.click={restore()}>"Restore as drawn"</button>
        }
        <button type="button" on.click={on.close()}>"Cancel"</button>
        <button class="primary" disabled={@trial is :invalid(_)}>"Save"</button>
      </footer>
    </form>
  </dialog.Dialog>
}

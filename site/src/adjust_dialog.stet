// Lets the inspector move, tighten or keep one workshop dimension by hand, and see the effect as
// she types.
import widgets/dialog
import ./badges { FlawAlert, MovedMark, Tag, VerdictBadge }
import ./comparison { Finding }
import ./desk
import ./dimensions { Side, WorkshopDimension }
import ./notation
import ./order { Order }
import ./variation_field { VariationField }
import ./wording

// What the two fields come to. `resized` is the dimension at the typed size, or at its present one
// if that has a problem. `after` is the order with both changes, if neither has one.
data Trial {
  resized: WorkshopDimension,
  size_problem: Text?,
  variation_problem: Text?,
  after: Order?,
}

fn try_out(take order: Order, dimension: WorkshopDimension, size: Str, variation: Str) -> Trial {
  size_problem = set_size(edit order, dimension, size)
  resized = order.workshop_dimension(dimension.number) else dimension
  variation_problem = set_variation(edit order, resized, variation)
  after = if size_problem is none and variation_problem is none { some(order) } else { none }
  Trial { resized, size_problem, variation_problem, after }
}

// Moves the dimension to the typed size, or else returns why it can't.
fn set_size(edit order: Order, dimension: WorkshopDimension, typed: Str) -> Text? {
  size = notation.read_distance(typed, :mm) catch mistake { return mistake.explain(:mm) }
  order.move_size(dimension.number, size - dimension.drawn.nominal) catch refusal {
    return wording.explain_refusal(refusal)
  }

  none
}

// Tightens the dimension to the typed variation, or else returns why it can't.
fn set_variation(edit order: Order, dimension: WorkshopDimension, typed: Str) -> Text? {
  limits = match variation_field.read_limits(dimension.nominal(), typed, :mm) {
    :valid(read) => read
    :invalid(problem) => return problem
  }

  order.tighten(dimension.number, limits) catch refusal { return wording.explain_refusal(refusal) }
  none
}

// The buyer dimensions that rest on this link, now or after the change, as they'd be after it.
fn affected(after: Order, before: [Finding], number: Int) -> List<Finding> {
  comparison.compare(after).findings.filter(
    finding => not before.has(finding) or (finding.stack is some(stack) and stack.uses(number))
  )
}

pub view AdjustDialog(dimension: WorkshopDimension, on.close) {
  var size = notation.figure(dimension.nominal(), :mm)
  var variation = notation.variation(dimension.callout(), :mm)
  var is_kept = dimension.is_kept
  live trial = try_out(desk.order, dimension, @size, @variation)
  live title = "Move or tighten {Side.workshop.tag(dimension.number)}"

  fn save() {
    if @trial.after is some(after) { finish(after) }
  }

  fn restore() {
    var after = copy desk.order
    after.restore(dimension.number)
    finish(after)
  }

  fn finish(take after: Order) {
    after.set_kept(dimension.number, @is_kept)
    desk.adopt(after)
    on.close()
  }

  <dialog.Dialog aria-label={@title} on.close={on.close()}>
    <form on.submit={save()}>
      <hgroup>
        <h2>{@title}</h2>
        <p>
          "{desk.order.describe(dimension.span)}, drawn as {notation.written(dimension.drawn, :mm)} mm"
        </p>
      </hgroup>
      <label>
        <span>"Size, mm " <MovedMark dimension={@trial.resized}/></span>
        <input
          autocomplete="off"
          aria-label="Size"
          aria-invalid={@trial.size_problem is not none}
          value={edit @size}
        />
        if @trial.size_problem is some(message) {
          <small class="danger" role="alert">{message}</small>
        } else {
          <small>"The workshop can move a size by up to {notation.mm(desk.order.furthest)}."</small>
        }
      </label>
      <VariationField
        text={edit @variation}
        nominal={@trial.resized.nominal()}
        unit={:mm}
        problem={@trial.variation_problem}
      />
      <label>
        <input type="checkbox" aria-label="Keep" checked={edit @is_kept}/>
        "Keep, so that no plan or proposal changes it"
      </label>
      if @trial.after is some(after) {
        <ul class="effects" aria-label="Effect on the buyer's dimensions">
          for finding in affected(after, desk.compared.findings, dimension.number)
              key finding.dimension.number {
            <li>
              <Tag side={:buyer} number={finding.dimension.number}/>
              <span>
                if finding.stack is some(stack) { "{wording.in_mm(stack.range)} mm" }
              </span>
              <VerdictBadge verdict={finding.verdict}/>
            </li>
          }
        </ul>
        <FlawAlert flaw={comparison.find_flaw(after)}/>
      }
      <footer>
        if not dimension.is_as_drawn() {
          <button type="button" class="ghost" on.click={restore()}>"Restore as drawn"</button>
        }
        <button type="button" on.click={on.close()}>"Cancel"</button>
        <button class="primary" disabled={@trial.after is none}>"Save"</button>
      </footer>
    </form>
  </dialog.Dialog>
}

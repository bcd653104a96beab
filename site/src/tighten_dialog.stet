// Lets the inspector move or tighten one workshop dimension by hand, and see the effect as she
// types.
import widgets/dialog
import ./badges { FlawAlert, MovedMark, Tag, VerdictBadge }
import ./comparison { Finding }
import ./desk
import ./dimensions { Side, WorkshopDimension }
import ./notation
import ./order { Order }
import ./variation_field { Reading, VariationField }
import ./wording

fn try_move(take order: Order, dimension: WorkshopDimension, text: Str) -> Reading<Order> {
  size = notation.read_distance(text, :mm) catch mistake { return :invalid(mistake.explain(:mm)) }
  order.move_size(dimension.number, size - dimension.drawn.nominal) catch refusal {
    return :invalid(wording.explain_refusal(refusal))
  }

  :valid(order)
}

fn try_tightening(take order: Order, dimension: WorkshopDimension, text: Str) -> Reading<Order> {
  limits = match variation_field.read_limits(dimension.nominal(), text, :mm) {
    :valid(read) => read
    :invalid(problem) => return :invalid(problem)
  }

  order.tighten(dimension.number, limits) catch refusal {
    return :invalid(wording.explain_refusal(refusal))
  }

  :valid(order)
}

// The buyer dimensions that rest on this link, now or after the change, as they'd be after it.
fn affected(after: Order, before: [Finding], number: Int) -> List<Finding> {
  comparison.compare(after).findings.filter(
    finding => not before.has(finding) or (finding.stack is some(stack) and stack.uses(number))
  )
}

pub view TightenDialog(dimension: WorkshopDimension, on.close) {
  var text = notation.variation(dimension.callout(), :mm)
  var size = notation.figure(dimension.nominal(), :mm)
  var is_kept = dimension.is_kept
  live move = try_move(desk.order, dimension, @size)
  live moved_order = if @move is :valid(after) { after } else { desk.order }
  live moved = @moved_order.workshop_dimension(dimension.number) else dimension
  live tightening = try_tightening(@moved_order, @moved, @text)
  live trial = if @move is :valid(_) { @tightening } else { @move }
  live title = "Move or tighten {Side.workshop.tag(dimension.number)}"

  fn save() {
    if @trial is :valid(after) { finish(after) }
  }

  fn restore() {
    var after = copy desk.order
    after.restore(dimension.number)
    finish(after)
  }

  fn finish(take after: Order) {
    after.set_kept(dimension.number, @is_kept)
    desk.adopt(after)
    on.close()
  }

  <dialog.Dialog aria-label={@title} on.close={on.close()}>
    <form on.submit={save()}>
      <hgroup>
        <h2>{@title}</h2>
        <p>
          "{desk.order.describe(dimension.span)}, drawn as {notation.written(dimension.drawn, :mm)} mm"
        </p>
      </hgroup>
      <label>
        <span>"Size, mm " <MovedMark dimension={@moved}/></span>
        <input
          autocomplete="off"
          aria-label="Size"
          aria-invalid={@move is :invalid(_)}
          value={edit @size}
        />
        if @move.problem() is some(message) {
          <small class="danger" role="alert">{message}</small>
        } else {
          <small>"The workshop can move a size by up to {notation.mm(desk.order.furthest)}."</small>
        }
      </label>
      <VariationField
        text={edit @text}
        nominal={@moved.nominal()}
        unit={:mm}
        problem={@tightening.problem()}
      />
      <label>
        <input type="checkbox" aria-label="Keep" checked={edit @is_kept}/>
        "Keep, so that no plan or proposal changes it"
      </label>
      if @trial is :valid(after) {
        <ul class="effects" aria-label="Effect on the buyer's dimensions">
          for finding in affected(after, desk.compared.findings, dimension.number)
              key finding.dimension.number {
            <li>
              <Tag side={:buyer} number={finding.dimension.number}/>
              <span>
                if finding.stack is some(stack) { "{wording.in_mm(stack.range)} mm" }
              </span>
              <VerdictBadge verdict={finding.verdict}/>
            </li>
          }
        </ul>
        <FlawAlert flaw={comparison.find_flaw(after)}/>
      }
      <footer>
        if not dimension.is_as_drawn() {
          <button type="button" class="ghost" on.click={restore()}>"Restore as drawn"</button>
        }
        <button type="button" on.click={on.close()}>"Cancel"</button>
        <button class="primary" disabled={@trial is :invalid(_)}>"Save"</button>
      </footer>
    </form>
  </dialog.Dialog>
}

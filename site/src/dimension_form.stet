// The form for one dimension, which serves both to add one and to correct one.
import ./chains { PointId }
import ./desk
import ./dimensions { Side, Span }
import ./entry { Entry, Field }
import ./length { Callout }
import ./names { set_apart }
import ./notation
import ./wording

// `name` tells this form's fields from the other forms' on the screen, and `children` are its
// buttons.
pub view DimensionForm(
  name: Literal,
  side: Side,
  first: Entry,
  on.save: (Span, Callout),
  children: view(),
) {
  var typed = first

  // A form that's half filled isn't wrong, so nothing is said until it has been sent.
  var was_sent = false
  live outcome = @typed.read(desk.order, side.unit)
  live slip = if @was_sent and @outcome is :unfinished(found) { some(found) } else { none }
  live is_correction = first != Entry {}
  live is_refused = not @is_correction and desk.order.is_full(side)

  fn submit() {
    if @is_refused {
      @was_sent = true
      return
    }

    match copy @outcome {
      :ready(span, drawn) => {
        on.save((span, drawn))

        // A form that began filled in closes once it's saved, so it has nothing to clear.
        if @is_correction { return }

        // A drawing tends to measure from one point again and again, so that one stays chosen.
        (@typed, @was_sent) = (Entry { from: span.from }, false)
        Window.focus("{name}-from")
      }
      :unfinished(found) => {
        @was_sent = true
        Window.focus("{name}-{found.field.name}")
      }
    }
  }

  <form class="dimension-form" on.submit={submit()}>
    <div class="fields">
      <label>
        "From"
        <PointSelect
          id="{name}-from"
          point={edit @typed.from}
          aria-invalid={@slip?.field == Field.from}
        />
      </label>
      <label>
        "To"
        <PointSelect id="{name}-to" point={edit @typed.to} aria-invalid={@slip?.field == Field.to}/>
      </label>
      <label>
        "Distance, {side.unit.symbol}"
        <input
          id="{name}-distance"
          autocomplete="off"
          aria-invalid={@slip?.field == Field.distance}
          value={edit @typed.distance}
        />
      </label>
      <label>
        "Variation, {side.unit.symbol}"
        <input
          id="{name}-variation"
          autocomplete="off"
          aria-invalid={@slip?.field == Field.variation}
          value={edit @typed.variation}
        />
      </label>
    </div>
    <div class="ending">
      if @was_sent and @is_refused {
        <p class="danger problem" role="alert">{wording.explain_refusal(:drawing_full)}</p>
      } else if @slip is some(found) {
        <p class="danger problem" role="alert">{found.message}</p>
      } else if @outcome is :ready(_, drawn) {
        <p class="note preview">{preview(drawn, side)}</p>
      } else {
        <p class="note">"For the variation, write {notation.sample_variations(side.unit)}."</p>
      }
      children()
    </div>
  </form>
}

fn preview(drawn: Callout, side: Side) -> Text {
  in_mm = "{wording.in_mm(drawn.limits)} mm"
  if side == :workshop { return "That's {in_mm}." }
  "That's {notation.range(drawn.limits, :inches)} in, or {in_mm}."
}

view PointSelect(edit point: PointId?, ...select) {
  task forget_removed_point {
    restart on desk.order.points

    if @point is some(id) and desk.order.place_of(id) is none { @point = none }
  }

  <select value={edit @point} ...>
    <option value="">"Choose…"</option>
    for choice in desk.order.points {
      <option value={choice.id}>{set_apart(choice.name)}</option>
    }
  </select>
}

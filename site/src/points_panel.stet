// The list of named points, in their order along the instrument.
import extra/sortable { Sortable }
import widgets/toasts
import ./desk
import ./names { set_apart }
import ./order { Point }
import ./remove_button { RemoveButton }
import ./saved_field { SavedField }
import ./wording

pub view PointsPanel() {
  var name = ""
  var problem: Text? = none

  fn add() {
    typed = copy @name
    @problem = none
    desk.change(order => order.add_point(typed)) catch refusal {
      @problem = wording.explain_refusal(refusal)
      return
    }

    @name = ""
  }

  <section class="panel stack" tabindex="-1">
    <hgroup>
      <h2>"Points"</h2>
      <p class="note">
        "List them in order along the instrument, from either end. Drag one to move it."
      </p>
    </hgroup>
    <Sortable
      class="points"
      items={desk.order.points}
      id={point => point.id}
      name={point => point.name}
      label="Points"
      by_handle_only={true}
      on.move={desk.change(order => order.move_point(value.id, value.before))}
    >
      view row(point) { <PointRow point={point}/> }
    </Sortable>
    <form class="new-point" on.submit={add()}>
      <input
        aria-label="New point"
        placeholder={if desk.order.points.is_empty() { "Such as Tip" } else { "Next point" }}
        autocomplete="off"
        value={edit @name}
        on.input={@problem = none}
      />
      <button>"Add point"</button>
    </form>
    if @problem is some(message) { <p class="danger problem" role="alert">{message}</p> }
  </section>
}

view PointRow(point: Point) {
  fn rename(name: Str) {
    desk.change(order => order.rename_point(point.id, name)) catch refusal {
      toasts.show(wording.explain_refusal(refusal), kind: :warning)
    }
  }

  fn remove() {
    count = desk.order.dimensions_at(point.id)
    if count > 0 {
      lost = count.with_noun("dimension", "dimensions")
      toasts.show("Removed “{set_apart(point.name)}” and its {lost}. Undo brings them back.")
    }

    desk.change(order => order.remove_point(point.id))
  }

  <div class="point-row">
    <SavedField aria-label="Name of {point.name}" text={point.name} on.save={rename(value)}/>
    <RemoveButton name={point.name} on.remove={remove()}/>
  </div>
}

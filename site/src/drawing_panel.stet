// One party's drawing: a table of its dimensions, and a form to add another.
import fields
import icons { Icon }
import extra/data_table
import widgets/dialog
import ./adjust_dialog { AdjustDialog }
import ./badges { Tag }
import ./desk
import ./dimension_form { DimensionForm }
import ./dimensions { Side, Span, WorkshopDimension }
import ./entry { Entry }
import ./length { Callout }
import ./notation
import ./order { Order }
import ./remove_button { RemoveButton }
import ./wording

// `remark` says what has been done about the dimension since it was drawn.
data Line { number: Int, between: Text, size: Text, remark: Text }
Line is fields.Fields

fn lines_of(order: Order, side: Side) -> List<Line> {
  match side {
    :workshop => order.workshop.map(it => Line {
      number: it.number,
      between: order.describe(it.span),
      size: notation.written(it.drawn, :mm),
      remark: wording.workshop_remark(it) else "",
    })
    :buyer => order.buyer.map(it => Line {
      number: it.number,
      between: order.describe(it.span),
      size: notation.written(it.drawn, :inches),
      remark: it.concession.map(wording.concession_remark) else "",
    })
  }
}

pub view DrawingPanel(side: Side, title: Str) {
  var correcting: Int? = none
  var adjusting: Int? = none
  live lines = lines_of(desk.order, side)

  <section class="panel stack drawing" data-side={side} aria-label={title} tabindex="-1">
    <h2>{title}</h2>
    if @lines.is_empty() {
      <p class="note">"Add each of the {side.owner}'s dimensions, just as it's drawn."</p>
    } else {
      <DimensionTable
        side={side}
        lines={@lines}
        label={title}
        on.correct={@correcting = value}
        on.adjust={@adjusting = value}
      />
    }
    <DimensionForm
      key={side}
      name={if side == :buyer { "buyer" } else { "workshop" }}
      side={side}
      first={Entry {}}
      on.save={desk.change(order => order.add_dimension(side, value.0, value.1))}
    >
      <button aria-label="Add {side.owner} dimension"><Icon name={icons.plus}/>"Add"</button>
    </DimensionForm>
    if @adjusting is some(number) and desk.order.workshop_dimension(number) is some(found) {
      <AdjustDialog key={number} dimension={found} on.close={@adjusting = none}/>
    }
    if @correcting is some(number) {
      <CorrectionDialog side={side} number={number} on.close={@correcting = none}/>
    }
  </section>
}

view DimensionTable(side: Side, lines: List<Line>, label: Str, on.correct: Int, on.adjust: Int) {
  live columns = [
    data_table.column("between", "Dimension", sortable: false, cell_class: "wrap"),
    data_table.column("size", "Size, {side.unit.symbol}", sortable: false, cell_class: "wrap"),
    data_table.actions_column("Actions", width: if side == :workshop { 166 } else { 76 }),
  ]
  live table = data_table.table(lines, line => "{line.number}", @columns, is_paged: false)

  <data_table.Table table={@table} label={label}>
    view cell(line, field) {
      match field {
        "between" => <div class="between">
          <Tag side={side} number={line.number}/><span>{line.between}</span>
        </div>
        "size" => <div class="figures">
          <span>{line.size}</span>
          if not line.remark.is_empty() { <small>{line.remark}</small> }
        </div>
        else => <RowButtons
          side={side}
          number={line.number}
          on.correct={on.correct(line.number)}
          on.adjust={on.adjust(line.number)}
        />
      }
    }
  </data_table.Table>
}

view RowButtons(side: Side, number: Int, on.correct, on.adjust) {
  <div class="row-buttons">
    if side == :workshop and desk.order.workshop_dimension(number) is some(dimension) {
      <WorkshopButtons dimension={dimension} on.adjust={on.adjust()}/>
    }
    <button
      class="ghost icon small"
      aria-label="Edit {side.tag(number)}"
      data-tip="Edit"
      on.click={on.correct()}
    >
      <Icon name={icons.pencil}/>
    </button>
    <RemoveButton
      name={side.tag(number)}
      on.remove={desk.change(order => order.remove_dimension(side, number))}
    />
  </div>
}

// These reach every workshop dimension, even one that's in no buyer dimension's chain.
view WorkshopButtons(dimension: WorkshopDimension, on.adjust) {
  tag = Side.workshop.tag(dimension.number)

  <button
    class="ghost icon small"
    aria-label="Mark {tag} as added"
    aria-pressed={dimension.is_added}
    data-tip="Mark as added for this order, so that the sheet tells the workshop"
    on.click={desk.change(order => order.set_added(dimension.number, not dimension.is_added))}
  >
    <Icon name={icons.file_plus}/>
  </button>
  <button
    class="ghost icon small"
    aria-label="Keep {tag}"
    aria-pressed={dimension.is_kept}
    data-tip="Keep, so that no plan or proposal changes it"
    on.click={desk.change(order => order.set_kept(dimension.number, not dimension.is_kept))}
  >
    if dimension.is_kept { <Icon name={icons.lock}/> } else { <Icon name={icons.lock_open}/> }
  </button>
  <button
    class="ghost icon small"
    aria-label="Tighten {tag}"
    data-tip="Move or tighten by hand"
    on.click={on.adjust()}
  >
    <Icon name={icons.move_horizontal}/>
  </button>
}

// Returns a dimension as it was entered, and a warning of anything that a change to it would drop.
fn as_entered(order: Order, side: Side, number: Int) -> (Entry, Text?)? {
  if side == :workshop {
    found = try order.workshop_dimension(number)
    return (Entry.of(found.span, found.drawn, :mm), wording.workshop_at_stake(found))
  }

  found = try order.buyer_dimension(number)
  (Entry.of(found.span, found.drawn, :inches), wording.buyer_at_stake(found))
}

view CorrectionDialog(side: Side, number: Int, on.close) {
  fn save(span: Span, drawn: Callout) {
    desk.change(order => order.correct_dimension(side, number, span, drawn))
    on.close()
  }

  (first, at_stake) = as_entered(desk.order, side, number) else return

  <dialog.Dialog aria-label="Edit {side.tag(number)}" on.close={on.close()}>
    <div class="stack">
      <h2>"Edit {side.tag(number)}"</h2>
      if at_stake is some(warning) { <p class="alert warning">{warning}</p> }
      <DimensionForm
        key={number}
        name="edited"
        side={side}
        first={first}
        on.save={save(value.0, value.1)}
      >
        <button type="button" on.click={on.close()}>"Cancel"</button>
        <button class="primary">"Save"</button>
      </DimensionForm>
    </div>
  </dialog.Dialog>
}

// Draws both sets of dimensions on one instrument, and picks out the chain behind one of them.
import ./comparison { Finding }
import ./desk
import ./layout { Arrow, Layout, Station }
import ./names { set_apart }
import ./sketch { Sketch }

// What a workshop dimension does in the selected chain.
table Role  | sign: Str {
  adds      | "+ "
  subtracts | "− "
  unused    | ""
}

fn role_of(number: Int, selected: Finding?) -> Role {
  stack = selected?.stack else return :unused
  step =
    (stack.out + stack.shortest()).first_where(it => it.link.number == number) else return :unused
  if step.is_forward { :adds } else { :subtracts }
}

pub view Diagram(selected: Finding? = none, on.select: Int) {
  live laid_out = layout.lay_out(desk.order)

  <Figure laid_out={@laid_out} selected={selected} on.select={on.select(value)}/>
}

// Each part has the whole instrument and its points, since it may be on a page of its own.
pub view PaperDiagram() {
  live parts = layout.lay_out_for_paper(desk.order)

  for at, part in @parts key at {
    <Figure
      laid_out={part}
      title={if @parts.size > 1 { "Diagram {at + 1} of {@parts.size}" } else { "" }}
    />
  }
}

view Figure(laid_out: Layout, title: Str = "", selected: Finding? = none, on.select: Int) {
  <svg
    class="diagram"
    class.has-selection={selected is not none}
    viewBox="0 0 {laid_out.width} {laid_out.height}"
    role="img"
    aria-label="The instrument, with the buyer's dimensions above it and the workshop's below"
  >
    <text
      class="caption"
      data-side="buyer"
      transform="translate(16 14) rotate(-90)"
      text-anchor="end"
    >
      "BUYER · in"
    </text>
    <text
      class="caption"
      data-side="workshop"
      transform="translate(16 {laid_out.height - 10}) rotate(-90)"
    >
      "WORKSHOP · mm"
    </text>
    if not title.is_empty() {
      <text class="part" x={laid_out.width} y="12">{title}</text>
    }
    <Sketch stations={laid_out.stations} axis_y={laid_out.axis_y}/>
    for station in laid_out.stations { <Extension station={station} laid_out={laid_out}/> }
    for station in laid_out.stations {
      <text class="name" x={station.x} y={station.name_y}>{set_apart(station.name)}</text>
    }
    // A click here is a shortcut. The table beside the diagram makes the same choice by keyboard.
    for arrow in laid_out.buyer {
      <g
        role="presentation"
        class="buyer-line"
        class.selected={selected?.dimension.number == arrow.number}
        data-verdict={desk.compared.finding(arrow.number)?.verdict}
        on.click={on.select(arrow.number)}
      >
        <DimensionLine arrow={arrow} width={laid_out.width}/>
      </g>
    }
    for arrow in laid_out.workshop {
      role = role_of(arrow.number, selected)
      <g
        class="workshop-line"
        class.selected={role != :unused}
        data-side="workshop"
        data-role={role}
      >
        <DimensionLine arrow={arrow} width={laid_out.width} sign={role.sign}/>
      </g>
    }
  </svg>
}

// A thin line that carries a point out to the furthest dimension that uses it.
view Extension(station: Station, laid_out: Layout) {
  ys = (laid_out.buyer + laid_out.workshop)
    .filter(it => station.x == it.from_x or station.x == it.to_x)
    .map(it => it.y)
  top = min(ys.min() else laid_out.axis_y, laid_out.axis_y) - 6
  bottom = max(ys.max() else 0, station.name_y - 18) + 6

  <line class="extension" x1={station.x} x2={station.x} y1={top} y2={bottom}/>
  <circle class="point" cx={station.x} cy={laid_out.axis_y} r="2.5"/>
}

// The ring marks the point that the dimension is measured from.
view DimensionLine(arrow: Arrow, width: Int, sign: Str = "") {
  back = if arrow.to_x > arrow.from_x { -9 } else { 9 }

  <rect
    class="band"
    x={arrow.left()}
    y={arrow.y - 19}
    width={arrow.right() - arrow.left()}
    height="24"
    rx="3"
  />
  <line class="stroke" x1={arrow.from_x} x2={arrow.to_x + back} y1={arrow.y} y2={arrow.y}/>
  <circle class="origin" cx={arrow.from_x} cy={arrow.y} r="3"/>
  <path class="head" d="M{arrow.to_x} {arrow.y} l{back} -3.5 v7 Z"/>
  <text class="label" x={arrow.label_x(width)} y={arrow.y - 6}>"{sign}{arrow.label}"</text>
}

// What the order is and who it's between, which head the inspection sheet.
import widgets/toasts
import ./desk
import ./notation

pub view DetailsPanel() {
  details = desk.order.details

  <section class="panel stack">
    <h2>"Order"</h2>
    <label>
      "Instrument"
      <input
        value={details.instrument}
        on.change={desk.change(it => it.details.instrument = value.trim())}
      />
    </label>
    <label>
      "Order number"
      <input
        value={details.reference}
        on.change={desk.change(it => it.details.reference = value.trim())}
      />
    </label>
    <label>
      "Buyer"
      <input value={details.buyer} on.change={desk.change(it => it.details.buyer = value.trim())}/>
    </label>
    <label>
      "Workshop"
      <input
        value={details.workshop}
        on.change={desk.change(it => it.details.workshop = value.trim())}
      />
    </label>
    <label>
      "Finest it can hold, ± mm"
      <input
        aria-label="Finest it can hold"
        inputmode="decimal"
        value={notation.figure(desk.order.finest, :mm)}
        on.change={set_finest(value)}
      />
      <small>"The page proposes nothing finer than this."</small>
    </label>
  </section>
}

fn set_finest(text: Str) {
  finest = notation.read_length(text.trim().strip_prefix("±") else text, :mm) catch mistake {
    toasts.show(mistake.explain(:mm), kind: :warning)
    return
  }

  desk.change(order => order.finest = finest)
}

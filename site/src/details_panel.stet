// What the order is and who it's between, which head the inspection sheet.
import widgets/toasts
import ./desk
import ./notation
import ./saved_field { SavedField }

pub view DetailsPanel() {
  details = desk.order.details

  <section class="panel stack">
    <h2>"Order"</h2>
    <label>
      "Instrument"
      <SavedField
        text={details.instrument}
        on.save={desk.change(it => it.details.instrument = value.trim())}
      />
    </label>
    <label>
      "Order number"
      <SavedField
        text={details.reference}
        on.save={desk.change(it => it.details.reference = value.trim())}
      />
    </label>
    <label>
      "Buyer"
      <SavedField
        text={details.buyer}
        on.save={desk.change(it => it.details.buyer = value.trim())}
      />
    </label>
    <label>
      "Workshop"
      <SavedField
        text={details.workshop}
        on.save={desk.change(it => it.details.workshop = value.trim())}
      />
    </label>
    <label>
      "Finest it can hold, ± mm"
      <SavedField
        aria-label="Finest it can hold"
        inputmode="decimal"
        text={notation.figure(desk.order.finest, :mm)}
        on.save={set_finest(value)}
      />
      <small>"Nothing finer than this is proposed or agreed."</small>
    </label>
  </section>
}

fn set_finest(text: Str) {
  finest = notation.read_length(text.trim().strip_prefix("±") else text, :mm) catch mistake {
    toasts.show(mistake.explain(:mm), kind: :warning)
    return
  }

  desk.change(order => order.finest = finest)
}

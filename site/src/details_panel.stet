// What the order is and who it's between, which head the inspection sheet.
import widgets/toasts
import ./desk
import ./notation
import ./order { Details }
import ./reopened_alert { ReopenedAlert }
import ./saved_field { SavedField }
import ./wording

pub view DetailsPanel() {
  details = desk.order.details

  <section class="panel stack">
    <h2>"Order"</h2>
    <label>
      "Instrument"
      <SavedField
        text={details.instrument}
        on.save={change_details(it => it.instrument = value.trim())}
      />
    </label>
    <label>
      "Order number"
      <SavedField
        text={details.reference}
        on.save={change_details(it => it.reference = value.trim())}
      />
    </label>
    <label>
      "Buyer"
      <SavedField text={details.buyer} on.save={change_details(it => it.buyer = value.trim())}/>
    </label>
    <ReopenedAlert/>
    <label>
      "Workshop"
      <SavedField
        text={details.workshop}
        on.save={change_details(it => it.workshop = value.trim())}
      />
    </label>
    <label>
      "Finest it can hold, ± mm"
      <SavedField
        aria-label="Finest it can hold"
        inputmode="decimal"
        text={notation.figure(desk.order.finest, :mm)}
        on.save={set_finest(value)}
      />
      <small>"Nothing finer than this is proposed or agreed."</small>
    </label>
    <label>
      "Furthest it can move a size, mm"
      <SavedField
        aria-label="Furthest it can move a size"
        inputmode="decimal"
        text={notation.figure(desk.order.furthest, :mm)}
        on.save={set_furthest(value)}
      />
      <small>"No size is moved further than this from the workshop's drawing."</small>
    </label>
  </section>
}

fn change_details(make_change: fn(edit Details)) {
  var changed = copy desk.order, details = copy desk.order.details
  make_change(edit details)
  numbers = changed.set_details(details)
  desk.adopt(changed)
  reopened_alert.note(numbers)
}

fn set_finest(text: Str) {
  finest = read_either_way(text) else return
  desk.change(order => order.finest = finest)
}

fn set_furthest(text: Str) {
  furthest = read_either_way(text) else return
  desk.change(order => order.set_furthest(furthest)) catch refusal {
    toasts.show(wording.explain_refusal(refusal), kind: :warning)
  }
}

// If the text isn't a length, this says why.
fn read_either_way(text: Str) -> Int? {
  notation.read_length(text.trim().strip_prefix("±") else text, :mm) catch mistake {
    toasts.show(mistake.explain(:mm), kind: :warning)
    none
  }
}

// A field for a new variation around a dimension's nominal size.
import ./length { Limits, Unit }
import ./notation

// What some typing came to: a value, or a sentence on why it isn't one.
pub type Reading<T> = valid(T) | invalid(Text)

pub fn Reading.problem(self) -> Text? {
  if self is :invalid(problem) { problem } else { none }
}

pub fn read_limits(nominal: Int, text: Str, unit: Unit) -> Reading<Limits> {
  callout = notation.callout_of(nominal, notation.read_variation(text, unit)) catch mistake {
    return :invalid(mistake.explain(unit))
  }

  :valid(callout.limits)
}

pub view VariationField(edit text: Text, nominal: Int, unit: Unit, problem: Text?) {
  <label>
    "Variation on {notation.figure(nominal, unit)} {unit.symbol}"
    <input
      autofocus
      autocomplete="off"
      aria-label="Variation"
      aria-invalid={problem is not none}
      value={edit @text}
    />
    if problem is some(message) {
      <small class="danger" role="alert">{message}</small>
    } else {
      <small>"Write {notation.sample_variations(unit)}."</small>
    }
  </label>
}

// Asks the buyer for wider limits, and records the answer.
import icons { Icon }
import widgets/dialog
import ./comparison { Finding }
import ./copying
import ./desk
import ./dimensions { Answer, BuyerDimension, Concession, Side }
import ./length { Callout, Limits }
import ./notation
import ./remedies
import ./saved_field { SavedField }
import ./variation_field { Reading, VariationField }
import ./wording

pub view ConcessionCard(finding: Finding) {
  // These are the limits that the open dialog began with.
  var asking: Limits? = none
  live least = remedies.least_concession(finding)

  if finding.dimension.concession is some(asked) {
    <Request finding={finding} asked={asked} on.change={@asking = asked.limits}/>
  } else if @least is some(limits) {
    <div class="remedy">
      <h3>"Ask the buyer"</h3>
      <button class="small" on.click={@asking = limits}>"Request a concession"</button>
      <p class="note">
        "The buyer would have to accept {wording.in_inches(finding.dimension, limits)}."
      </p>
    </div>
  }
  if @asking is some(limits) {
    <RequestDialog
      key={finding.dimension.number}
      finding={finding}
      first={limits}
      on.close={@asking = none}
    />
  }
}

view Request(finding: Finding, asked: Concession, on.change) {
  fn record(answer: Answer, reference: Str) {
    desk.change(order => order.record_answer(finding.dimension.number, answer, reference))
  }

  <div class="remedy concession">
    <h3>"Concession for {wording.in_inches(finding.dimension, asked.limits)}"</h3>
    if finding.verdict == :passes {
      <p class="note">"This is no longer needed, since the dimension passes as it was drawn."</p>
    } else if not finding.is_covered_by(asked.limits) {
      <p class="alert warning">
        "These limits don't cover the worst case, so they can't settle it."
      </p>
    }
    <div class="answer">
      <div class="segmented" role="group" aria-label="The buyer's answer">
        for answer in Answer.all {
          <button
            class="small"
            aria-pressed={answer == asked.answer}
            on.click={record(answer, asked.reference)}
          >
            {answer.label}
          </button>
        }
      </div>
      <SavedField
        aria-label="Who answered, and when"
        placeholder="Who answered, and when"
        text={asked.reference}
        on.save={record(asked.answer, value)}
      />
    </div>
    <div class="links">
      <button
        class="ghost small"
        on.click={copying.copy_request(wording.request_letter(desk.order, [finding]))}
      >
        <Icon name={icons.clipboard_copy}/>"Copy the request"
      </button>
      <button class="ghost small" on.click={on.change()}>"Change limits"</button>
      <button
        class="ghost small"
        on.click={desk.change(order => order.withdraw_concession(finding.dimension.number))}
      >
        "Withdraw"
      </button>
    </div>
  </div>
}

fn read_request(dimension: BuyerDimension, text: Str) -> Reading<Limits> {
  read = variation_field.read_limits(dimension.drawn.nominal, text, :inches)
  if read is :valid(limits) and not dimension.can_request(limits) {
    return :invalid(wording.explain_refusal(:not_wider))
  }

  read
}

view RequestDialog(finding: Finding, first: Limits, on.close) {
  var text = notation.variation(Callout { ..finding.dimension.drawn, limits: first }, :inches)
  live read = read_request(finding.dimension, @text)
  live title = "Concession for {Side.buyer.tag(finding.dimension.number)}"

  // Saving the same limits again is no new request, so it keeps the buyer's answer.
  fn save() {
    :valid(limits) = copy @read else return
    if finding.dimension.concession?.limits != limits {
      desk.change(order => order.request_concession(finding.dimension.number, limits))
    }

    on.close()
  }

  <dialog.Dialog aria-label={@title} on.close={on.close()}>
    <form on.submit={save()}>
      <hgroup>
        <h2>{@title}</h2>
        <p>
          "{desk.order.describe(finding.dimension.span)}, drawn as {notation.written(finding.dimension.drawn, :inches)} in"
        </p>
      </hgroup>
      <VariationField
        text={edit @text}
        nominal={finding.dimension.drawn.nominal}
        unit={:inches}
        problem={@read.problem()}
      />
      if @read is :valid(limits) {
        is_enough = finding.is_covered_by(limits)
        <p class="alert cover" class.warning={not is_enough}>
          "That's {wording.in_mm(limits)} mm, which {if is_enough { "covers" } else { "doesn't cover" }} the worst case. It counts once the buyer has granted it."
        </p>
      }
      <footer>
        <button type="button" on.click={on.close()}>"Cancel"</button>
        <button class="primary" disabled={@read is :invalid(_)}>"Save request"</button>
      </footer>
    </form>
  </dialog.Dialog>
}

// Says which concessions need an answer again, after the buyer or the order number has changed.
import ./desk
import ./dimensions { Answer }
import ./wording

// The buyer's dimensions whose answers a new name has taken back, and the order that they're in.
data Reopened { session: Text = "", numbers: List<Int> = [] }

var reopened = Reopened {}

live unanswered = desk.order.buyer
  .filter(it => @reopened.session == desk.session and @reopened.numbers.has(it.number))
  .filter(it => it.concession?.answer == Answer.awaited)
  .map(it => it.number)

// Adds these buyer dimensions of the open order to any that the alert already names.
pub fn note(take numbers: List<Int>) {
  if numbers.is_empty() { return }
  @reopened = Reopened { session: desk.session, numbers: @unanswered + numbers }
}

// This stays until they're answered. A toast that stayed would cover the buttons that answer them.
pub view ReopenedAlert() {
  if not @unanswered.is_empty() {
    <p class="alert warning reopened" role="alert">{wording.explain_reopened(@unanswered)}</p>
  }
}

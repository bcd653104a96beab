// Offers one message that has all of the order's awaited requests that a yes would settle.
import icons { Icon }
import ./copying
import ./desk
import ./wording

pub view AwaitedRequests() {
  (awaited, left_out) = (desk.compared.to_ask(), desk.compared.left_out())

  if not awaited.is_empty() {
    <div class="awaited">
      <span>"Awaiting the buyer's answer: {wording.buyer_tags(awaited)}."</span>
      <button
        class="small"
        on.click={copying.copy_request(wording.request_letter(desk.order, awaited))}
      >
        <Icon name={icons.clipboard_copy}/>"Copy all requests"
      </button>
    </div>
  }
  if not left_out.is_empty() {
    <p class="alert warning left-out" role="alert">{wording.explain_left_out(left_out)}</p>
  }
}

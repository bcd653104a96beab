// Starts, switches and deletes orders, and carries one to or from a file.
import browser
import icons { Icon }
import json
import uploads
import widgets/dialog
import ./comparison
import ./desk
import ./example
import ./names { set_apart }
import ./order { Order }
import ./order_file { BadFile }
import ./screens
import ./wording

// The largest order's file is some tens of kilobytes, so one of this size isn't even read.
const largest_file = 1_000_000

pub view OrdersDialog(on.close) {
  var problem: Text? = none

  fn begin(order: Order) {
    desk.add_order(order)
    finish()
  }

  fn reopen(at: Int) {
    desk.reopen(at)
    finish()
  }

  fn finish() {
    screens.show(screens.first_screen())
    on.close()
  }

  action open_file(file: File) {
    skip if running

    order = await read_order(file) catch bad {
      @problem = bad.explain()
      return
    }

    begin(order)
  }

  action delete() {
    skip if running

    asked_about = copy desk.order
    is_sure = await dialog.confirm(
      "Delete “{set_apart(asked_about.title())}”?",
      accept: "Delete",
      is_destructive: true,
    )

    // Another tab may have opened a different order meanwhile.
    if is_sure and desk.order == asked_about {
      desk.delete_order()
      screens.show(screens.first_screen())
    }
  }

  <dialog.Dialog class="orders" aria-label="Orders" on.close={on.close()}>
    <div class="stack">
      <header>
        <h2>"Orders"</h2>
        <button class="ghost icon" aria-label="Close" on.click={on.close()}>
          <Icon name={icons.x}/>
        </button>
      </header>
      <div class="row">
        <button class="primary" autofocus on.click={begin(Order())}>
          <Icon name={icons.plus}/>"New order"
        </button>
        <uploads.FileButton
          accept=".json"
          multiple={false}
          on.files={for file in value { open_file(file) }}
        >
          "Open a file"
        </uploads.FileButton>
        <button on.click={begin(example.forceps())}>"Add the example"</button>
      </div>
      if @problem is some(message) { <p class="alert danger" role="alert">{message}</p> }
      <ul class="list">
        <li>
          <Description order={desk.order} is_open={true}/>
          <button class="ghost small" on.click={download(desk.order)}>"Download"</button>
          <button class="ghost small danger" aria-label="Delete this order" on.click={delete()}>
            "Delete"
          </button>
        </li>
        for at, order in desk.others key at {
          <li>
            <Description order={order} is_open={false}/>
            <button class="small" aria-label="Open {order.title()}" on.click={reopen(at)}>
              "Open"
            </button>
          </li>
        }
      </ul>
      <p class="note">
        "Orders are kept only in this browser. Download one to keep it safe, or to send it."
      </p>
    </div>
  </dialog.Dialog>
}

view Description(order: Order, is_open: Bool) {
  live status = wording.headline(comparison.compare(order))

  <div class="description">
    <b>{set_apart(order.title())}</b>
    if is_open { " " <span class="badge primary">"Open now"</span> }
    if not order.details.reference.is_empty() {
      <small>{set_apart(order.details.reference)}</small>
    }
    <small>{@status}</small>
  </div>
}

fn read_order(file: File) -> Order fails BadFile {
  if Files.size(file) > largest_file { fail BadFile.too_large }
  text = await Files.read_text(file) else fail BadFile.not_an_order
  order_file.read(text)
}

fn download(order: Order) {
  Files.download(File([json.encode(order)], "{order.title()}.json"))
}

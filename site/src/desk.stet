// The order that the inspector is working on. It's saved in the browser, and other files can change
// it only through the functions here, so that every change can be undone.
import storage
import extra/undo
import ./comparison
import ./example
import ./order { Order, Refusal }
import ./salvage
import ./shelf { Shelf }

// The area `:unsent` outlasts a crash. Earlier versions saved in `:local`, and what they left there
// stands in until the first change.
live earlier =
  storage.slot("orders", first_shelf(), from_text: text => salvage.read_shelf(text, first_shelf()))

live saved = storage.slot<Shelf>(
  "orders",
  @earlier.value,
  from_text: text => salvage.read_shelf(text, @earlier.value),
  area: :unsent,
  on.outside_change: start_afresh(),
)

// They also left behind any text that they couldn't read, under one of these keys.
var leftovers = [
  Storage.get(:unsent, "orders.unread"),
  Storage.get(:local, "orders.unread"),
  Storage.get(:local, "orders"),
].filter_map(text => text)

live shelf = salvage.with_leftovers(@saved.value, @leftovers)

fn first_shelf() -> Shelf { Shelf { open: example.forceps() } }

var history = undo.History<Shelf>.new(max_steps: 200)

var outside_changes = 0

// This changes whenever the open order may have been replaced, so that no form outlives its order.
pub live session = "{@outside_changes} {@shelf.turn}"

pub live order = @shelf.open
pub live others = @shelf.others
pub live compared = comparison.compare(@order)
pub live damaged = @shelf.damaged
pub live can_undo = @history.can_undo()
pub live can_redo = @history.can_redo()

// Another tab has saved, and an Undo here would erase its work.
fn start_afresh() {
  @history.clear()
  @outside_changes += 1
}

// Makes a change as one step. If it's refused, nothing changes.
pub fn change(make_change: fn(edit Order) fails Refusal) fails Refusal {
  var changed = copy @order
  make_change(edit changed)
  adopt(changed)
}

// Takes a changed copy of the open order in its place.
pub fn adopt(changed: Order) { change_shelf(it => it.open = changed) }

pub fn add_order(added: Order) { change_shelf(it => it.add(added)) }

pub fn reopen(at: Int) { change_shelf(it => it.reopen(at)) }

pub fn delete_order() { change_shelf(it => it.delete_open()) }

fn change_shelf(make_change: fn(edit Shelf)) {
  var next = copy @shelf
  make_change(edit next)
  if next == @shelf { return }
  @history.record(@shelf)
  @saved.set(next)
}

pub fn undo() {
  var next = copy @shelf
  if @history.undo(edit next) { go_to(next) }
}

pub fn redo() {
  var next = copy @shelf
  if @history.redo(edit next) { go_to(next) }
}

// Undo and Redo neither lose damaged text, nor bring back any that was discarded.
fn go_to(step: Shelf) { @saved.set(Shelf { ..step, damaged: @damaged }) }

pub fn discard_damaged(texts: [Text]) {
  var next = copy @shelf
  next.discard(texts)
  @saved.set(next)
}

// Compares a buyer's inch drawing with a workshop's metric one. This file has the page's frame.
import icons { Icon }
import site
import widgets/dialog
import widgets/tabs
import widgets/toasts
import widgets/tooltips
import ./compare_screen { CompareScreen }
import ./damage_alert { DamageAlert }
import ./desk
import ./drawings_screen { DrawingsScreen }
import ./history_buttons { HistoryButtons }
import ./names { set_apart }
import ./orders_dialog { OrdersDialog }
import ./reopened_alert { ReopenedAlert }
import ./screens { Screen }
import ./sheet_screen { SheetScreen }

const config = site.Config { base: "./" }

// Saved text that can't be read is discarded only once the inspector has confirmed it.
claim before desk.discard_damaged(_) { dialog.confirm returned true }

view Page() {
  var shows_orders = false

  <div class="app" on.keydown={history_buttons.press(event)}>
    <header class="top-bar">
      <div class="title">
        <Icon name={icons.ruler_dimension_line}/>
        <hgroup>
          <p>"Buyer and Workshop Tolerances"</p>
          <h1>{set_apart(desk.order.title())}</h1>
        </hgroup>
      </div>
      <tabs.Tabs
        id="screens"
        class="steps"
        aria-label="Steps"
        items={Screen.all}
        selected={screens.current}
        on.select={screens.show(value)}
      >
        view label(screen) { {screen.label} }
      </tabs.Tabs>
      <div class="tools">
        <HistoryButtons/>
        <button aria-label="Orders" on.click={@shows_orders = true}>
          <Icon name={icons.folder_open}/><span class="wide-only">"Orders"</span>
        </button>
      </div>
    </header>
    <main>
      if not desk.damaged.is_empty() { <DamageAlert/> }
      // The Drawings screen has this beside the names.
      if screens.current != :drawings { <ReopenedAlert/> }
      <tabs.Panel id="screens" key={desk.session}>
        match screens.current {
          :drawings => <DrawingsScreen/>
          :compare => <CompareScreen/>
          :sheet => <SheetScreen/>
        }
      </tabs.Panel>
    </main>
    if @shows_orders { <OrdersDialog on.close={@shows_orders = false}/> }
    <dialog.ConfirmDialog/>
    <toasts.ToastList/>
    <tooltips.Tooltips/>
  </div>
}

// Compares a buyer's inch drawing with a workshop's metric one. This file has the page's frame.
import icons { Icon }
import site
import widgets/toasts
import widgets/tooltips
import ./compare_screen { CompareScreen }
import ./desk
import ./history_buttons { HistoryButtons }

const config = site.Config { base: "./" }

view Page() {
  <div class="app" on.keydown={history_buttons.press(event)}>
    <header class="top-bar">
      <div class="title">
        <Icon name={icons.ruler_dimension_line}/>
        <hgroup>
          <p>"Buyer and Workshop Tolerances"</p>
          <h1>{desk.order.title()}</h1>
        </hgroup>
      </div>
      <div class="tools"><HistoryButtons/></div>
    </header>
    <main>
      <CompareScreen key={desk.session}/>
    </main>
    <toasts.ToastList/>
    <tooltips.Tooltips/>
  </div>
}

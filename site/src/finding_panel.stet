// Shows why one buyer dimension has its verdict.
import icons { Icon }
import ./adjust_dialog { AdjustDialog }
import ./badges { MovedMark, Tag, VerdictBadge }
import ./buildup { Term }
import ./buildup_chart { BuildupChart }
import ./comparison { Finding, Stack }
import ./desk
import ./dimensions { Side }
import ./notation
import ./remedy_cards { Remedies }
import ./wording
import ./length

pub view FindingPanel(finding: Finding) {
  var adjusting: Int? = none

  dimension = finding.dimension

  <section class="panel finding" id="finding" tabindex="-1" aria-label="Selected dimension">
    <header>
      <Tag side={:buyer} number={dimension.number}/>
      <h2>{desk.order.describe(dimension.span)}</h2>
      <VerdictBadge verdict={finding.verdict}/>
    </header>
    <p class="explanation">{wording.explain(finding)}</p>
    if finding.stack is some(stack) {
      <BuildupChart order={desk.order} stack={stack} dimension={dimension}/>
      <Sum finding={finding} stack={stack} on.adjust={@adjusting = value}/>
      if not stack.is_one_chain() {
        <p class="note">
          "The workshop's dimensions join these points in more than one way. A part has to meet them all, so each limit comes from the chain that's tightest for it."
        </p>
      }
    }
    <Remedies finding={finding}/>
    if @adjusting is some(number) and desk.order.workshop_dimension(number) is some(link) {
      <AdjustDialog key={number} dimension={link} on.close={@adjusting = none}/>
    }
  </section>
}

view Sum(finding: Finding, stack: Stack, on.adjust: Int) {
  allowed = length.shown_limits(finding.dimension.drawn.limits)

  <table class="sum">
    <thead>
      <tr><th>"The chain, in mm"</th><th>"Shortest"</th><th>"Longest"</th></tr>
    </thead>
    <tbody>
      for term in buildup.terms(desk.order, stack) key term.dimension.number {
        <TermRow term={term} on.adjust={on.adjust(term.dimension.number)}/>
      }
    </tbody>
    <tfoot>
      <tr class="total">
        <th>"Worst case"</th>
        <td class.over={stack.range.low < allowed.low}>{notation.microns(stack.range.low)}</td>
        <td class.over={stack.range.high > allowed.high}>{notation.microns(stack.range.high)}</td>
      </tr>
      <tr class="allowed">
        <th>"Buyer's drawing allows"</th>
        <td>{notation.microns(allowed.low)}</td>
        <td>{notation.microns(allowed.high)}</td>
      </tr>
    </tfoot>
  </table>
}

view TermRow(term: Term, on.adjust) {
  dimension = term.dimension

  <tr>
    <th>
      <div class="term">
        <Tag side={:workshop} number={dimension.number}/>
        <button
          class="plain"
          aria-label="Tighten {Side.workshop.tag(dimension.number)}"
          data-tip="Move or tighten by hand"
          on.click={on.adjust()}
        >
          <span>{notation.written(dimension.callout(), :mm)}</span>
          if dimension.tightened is not none {
            <del>{notation.variation(dimension.drawn, :mm)}</del>
          }
          <MovedMark dimension={dimension}/>
          if dimension.is_kept { <small class="kept">"Kept"</small> }
          <Icon name={icons.pencil}/>
        </button>
      </div>
    </th>
    <td>{contribution(term.shortest)}</td>
    <td>{contribution(term.longest)}</td>
  </tr>
}

fn contribution(amount: Int?) -> Text {
  if amount is some(size) { notation.signed(size, :mm, places: 3) } else { "·" }
}

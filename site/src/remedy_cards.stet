// Offers the ways to settle a dimension that doesn't pass.
import ./badges { MovedMark, Tag }
import ./comparison { Finding }
import ./concession_card { ConcessionCard }
import ./desk
import ./dimensions { BuyerDimension }
import ./notation
import ./remedies
import ./wording

pub view Remedies(finding: Finding) {
  if finding.verdict is :outside | :uncontrolled { <Proposals finding={finding}/> }
  <ConcessionCard finding={finding}/>
}

view Proposals(finding: Finding) {
  if desk.compared.flaw is not none {
    <p class="note">"Nothing can be proposed to the workshop until its figures are put right."</p>
    return
  }

  if finding.verdict == :outside { <Tightening dimension={finding.dimension}/> }
  <DirectControl finding={finding}/>
}

view Tightening(dimension: BuyerDimension) {
  live proposal = remedies.tightened(desk.order, dimension)

  <div class="remedy">
    <h3>"Tighten the chain"</h3>
    if @proposal is some(after) {
      <button class="primary small" on.click={desk.adopt(after)}>"Tighten"</button>
      <ul class="proposal">
        for changed in after.workshop if not desk.order.workshop.has(changed) {
          <li>
            <Tag side={:workshop} number={changed.number}/>
            " {notation.variation(changed.callout(), :mm)} "
            <MovedMark dimension={changed}/>
          </li>
        }
      </ul>
    } else {
      <p class="note">
        "No tightening was found that fits, if the workshop can't hold finer than ±{notation.mm(desk.order.finest)}. Check both drawings, and the order of the points."
        if desk.order.workshop.any(it => it.is_kept) { " Kept dimensions were left alone." }
      </p>
    }
  </div>
}

view DirectControl(finding: Finding) {
  live control = remedies.direct_control(desk.order, finding.dimension)

  if @control is some(callout) {
    <div class="remedy">
      <h3>"Control it directly"</h3>
      <button
        class="small"
        class.primary={finding.verdict == :uncontrolled}
        on.click={desk.change(order => order.add_control(finding.dimension.span, callout))}
      >
        "Add to the workshop"
      </button>
      <p class="note">
        "The workshop would also hold {notation.written(callout, :mm)} mm between these two points."
      </p>
    </div>
  } else if desk.order.is_full(:workshop) {
    <p class="note">
      "The workshop's drawing has no place for a direct dimension. {wording.explain_refusal(:drawing_full)}"
    </p>
  } else if finding.verdict == :uncontrolled {
    <p class="note">
      "The buyer's limits are finer than the workshop can hold, or don't fit its other dimensions and the order of the points. To add a dimension yourself, go to Drawings, and mark it as added for this order, so that the sheet tells the workshop."
    </p>
  }
}

// The small labels and notices that every screen shares.
import icons { Icon }
import ./comparison { Flaw, Verdict }
import ./dimensions { Side, WorkshopDimension }
import ./notation
import ./wording

pub view Tag(side: Side, number: Int) {
  <b class="tag" data-side={side}>{side.tag(number)}</b>
}

// The bench has the old drawing, so this goes wherever a moved size is shown.
pub view MovedMark(dimension: WorkshopDimension) {
  if dimension.moved != 0 {
    <small class="moved">"Moved from {notation.figure(dimension.drawn.nominal, :mm)}"</small>
  }
}

pub view VerdictBadge(verdict: Verdict) {
  <span class="verdict" data-verdict={verdict}>
    match verdict {
      :passes => <Icon name={icons.check}/>
      :conceded => <Icon name={icons.handshake}/>
      :outside => <Icon name={icons.x}/>
      :uncontrolled => <Icon name={icons.unlink}/>
      :contradictory => <Icon name={icons.triangle_alert}/>
    }
    {verdict.label}
  </span>
}

pub view FlawAlert(flaw: Flaw?) {
  if flaw is some(found) {
    <p class="alert danger flaw" role="alert">{wording.explain_flaw(found)}</p>
  }
}

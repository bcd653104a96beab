// The small labels that every screen shares.
import icons { Icon }
import ./comparison { Verdict }
import ./dimensions { Side }

pub view Tag(side: Side, number: Int) {
  <b class="tag" data-side={side}>{side.tag(number)}</b>
}

pub view VerdictBadge(verdict: Verdict) {
  <span class="verdict" data-verdict={verdict}>
    match verdict {
      :passes => <Icon name={icons.check}/>
      :conceded => <Icon name={icons.handshake}/>
      :outside => <Icon name={icons.x}/>
      :uncontrolled => <Icon name={icons.unlink}/>
      :contradictory => <Icon name={icons.triangle_alert}/>
    }
    {verdict.label}
  </span>
}

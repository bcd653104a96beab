// The inspection sheet, which looks on the screen as it will on paper.
import icons { Icon }
import ./aim { Aim }
import ./badges { MovedMark }
import ./desk
import ./diagram { PaperDiagram }
import ./dimensions { Side, WorkshopDimension }
import ./names { set_apart }
import ./notation
import ./sheet { Requirement }
import ./wording

const pieces_sampled = 5

pub view SheetScreen() {
  live sheet = sheet.sheet_for(desk.order)
  live aims = aim.aims_for(desk.order)

  <div class="print-bar">
    <p>
      if @sheet.is_agreed {
        "Everything is settled. Print the sheet, and have both sides sign it."
      } else {
        "This prints as a draft, with nowhere to sign, until its open items are settled."
      }
    </p>
    <button class="primary" on.click={Window.print()}>
      <Icon name={icons.printer}/>
      if @sheet.is_agreed { "Print" } else { "Print draft" }
    </button>
  </div>
  <article class="sheet light">
    <Heading is_agreed={@sheet.is_agreed}/>
    <Items class="open-items" title="Open items" items={@sheet.open_items}/>
    if desk.order.points.size >= 2 { <PaperDiagram/> }
    <Checks checks={@sheet.checks} aims={@aims}/>
    <Requirements requirements={@sheet.requirements}/>
    <Items class="changes" title="Changes to the drawings" items={@sheet.changes}/>
    if @sheet.is_agreed { <Signatures/> }
    <RunningFoot is_agreed={@sheet.is_agreed}/>
  </article>
}

fn standing(is_agreed: Bool) -> Str {
  if is_agreed { "Agreed" } else { "Draft, not agreed" }
}

view Heading(is_agreed: Bool) {
  details = desk.order.details

  <header>
    <hgroup>
      <p>"Inspection sheet"</p>
      <h2>{set_apart(desk.order.title())}</h2>
    </hgroup>
    <strong class="stamp" class.agreed={is_agreed}>{standing(is_agreed)}</strong>
  </header>
  <dl class="parties">
    <div><dt>"Buyer"</dt><dd>{set_apart(details.buyer)}</dd></div>
    <div><dt>"Workshop"</dt><dd>{set_apart(details.workshop)}</dd></div>
    <div><dt>"Order number"</dt><dd>{set_apart(details.reference)}</dd></div>
    <div><dt>"Lot"</dt><dd></dd></div>
  </dl>
}

view Items(title: Str, items: [Text], ...section) {
  if items.is_empty() { return }

  <section ...>
    <h3>{title}</h3>
    <ul>
      for at, item in items key at { <li>{item}</li> }
    </ul>
  </section>
}

view Checks(checks: [WorkshopDimension], aims: [Aim]) {
  <section class="checks">
    <h3>"Measure on each piece, in mm"</h3>
    <table>
      <thead>
        <tr>
          <th>"No."</th><th>"Between"</th><th>"Size, mm"</th><th>"Aim for"</th>
          <th>"Least"</th><th>"Most"</th>
          for piece in 1..=pieces_sampled { <th class="reading">"Piece {piece}"</th> }
        </tr>
      </thead>
      <tbody>
        for at, check in checks {
          <tr>
            <td>{Side.workshop.tag(check.number)}</td>
            <td class="words">{desk.order.describe(check.span)}</td>
            <td>{notation.written(check.callout(), :mm)}<MovedMark dimension={check}/></td>
            <td class="aim">{aims[at].written()}</td>
            <td class="limit">{notation.microns(check.limits().low)}</td>
            <td class="limit">{notation.microns(check.limits().high)}</td>
            for piece in 1..=pieces_sampled { <td class="reading"></td> }
          </tr>
        }
      </tbody>
    </table>
  </section>
}

view Requirements(requirements: [Requirement]) {
  <section class="requirements">
    <h3>"What the buyer requires"</h3>
    <table>
      <thead>
        <tr>
          <th>"No."</th>
          <th>"Between"</th>
          <th>"Drawn, in"</th>
          <th>"Least, mm"</th>
          <th>"Most, mm"</th>
          <th>"Worst case, mm"</th><th>"Result"</th>
        </tr>
      </thead>
      <tbody>
        for requirement in requirements key requirement.finding.dimension.number {
          finding = requirement.finding
          <tr>
            <td>{Side.buyer.tag(finding.dimension.number)}</td>
            <td class="words">{desk.order.describe(finding.dimension.span)}</td>
            <td>{notation.written(finding.dimension.drawn, :inches)}</td>
            <td class="limit">{notation.microns(requirement.limits.low)}</td>
            <td class="limit">{notation.microns(requirement.limits.high)}</td>
            <td>
              if finding.stack is some(stack) {
                <span>{wording.in_mm(stack.range)}</span>
                <small>{wording.chain_text(stack)}</small>
              }
            </td>
            <td class="result" data-verdict={finding.verdict}>{finding.verdict.label}</td>
          </tr>
        }
      </tbody>
    </table>
    <small>
      "An inch is exactly 25.4 mm. Converted limits are rounded inward, and include any concession that's listed below."
    </small>
  </section>
}

view Signatures() {
  <footer class="signatures">
    for role in ["Inspector", "For the workshop", "For the buyer"] {
      <div><b>{role}</b><small>"Name, signature and date"</small></div>
    }
  </footer>
}

// This is printed on every page, since the pages of a long sheet can be parted.
view RunningFoot(is_agreed: Bool) {
  reference = desk.order.details.reference

  <div class="running-foot">
    <small>
      <b>{standing(is_agreed)}</b>
      " · {set_apart(desk.order.title())}"
      if not reference.is_empty() { " · Order {set_apart(reference)}" }
    </small>
  </div>
}

// The table of the buyer's dimensions, each beside the workshop's worst case.
import fields
import extra/data_table
import ./badges { Tag, VerdictBadge }
import ./comparison { Finding }
import ./desk
import ./dimensions { Side }
import ./notation
import ./wording

data Line { number: Int, between: Text, drawn: Text, worst_case: Text, verdict: Text }
Line is fields.Fields

fn line_of(finding: Finding, between: Text) -> Line {
  Line {
    number: finding.dimension.number,
    between,
    drawn: "{notation.written(finding.dimension.drawn, :inches)} in",
    worst_case: if finding.stack is some(stack) {
      "{wording.in_mm(stack.range)} mm"
    } else {
      "Unknown"
    },
    verdict: finding.verdict.label,
  }
}

pub view FindingsTable(selected: Int?, on.select: Int) {
  live lines = desk.compared.findings.map(it => line_of(it, desk.order.describe(it.dimension.span)))
  live columns = [
    data_table.column("between", "Dimension", sortable: false, cell_class: "wrap"),
    data_table.column("drawn", "Buyer allows", sortable: false, cell_class: "wrap"),
    data_table.column("worst_case", "Workshop's worst case", sortable: false, cell_class: "wrap"),
    data_table.column("verdict", "Result", sortable: false, width: 148, cell_class: "card-top"),
  ]
  live table = data_table.table(@lines, line => "{line.number}", @columns, is_paged: false)

  <data_table.Table table={@table} label="Buyer's dimensions, compared" class="findings">
    view cell(line, field) {
      finding = desk.compared.finding(line.number) else return
      match field {
        "between" => <button
          class="plain row-link"
          aria-label="Show {Side.buyer.tag(line.number)}"
          aria-current={if line.number == selected { "true" } else { none }}
          on.click={on.select(line.number)}
        >
          <Tag side={:buyer} number={line.number}/>
          <span>{line.between}</span>
        </button>
        "drawn" => <div class="figures">
          <span>{line.drawn}</span>
          <small>"{wording.in_mm(finding.dimension.drawn.limits)} mm"</small>
        </div>
        "worst_case" => <div class="figures">
          <span>{line.worst_case}</span>
          if finding.stack is some(stack) { <small>{wording.chain_text(stack)}</small> }
        </div>
        else => <div class="figures result">
          <VerdictBadge verdict={finding.verdict}/>
          if finding.unsettled_concession() is some(asked) {
            <small>{wording.concession_remark(asked)}</small>
          }
        </div>
      }
    }
  </data_table.Table>
}

import fields
import extra/data_table { column }
import widgets/dialog { Dialog }
import ../state/counting
import ../state/reading
import ../study/report { Entry }
import ./appendix { Findings, Refusal }

pub data Line {
  number: Int,
  jug: Text,
  along: F64,
  out: F64,
  weight: Int,
  thickness: F64,
  curve: Int,
}

pub Line is fields.Fields

fn line_of(entry: Entry) -> Line {
  Line {
    number: entry.number(),
    jug: entry.jug.text,
    along: entry.at.x,
    out: entry.at.y,
    weight: entry.weight,
    thickness: entry.thickness,
    curve: entry.curve,
  }
}

// Every find, for a reader who wants to check the sums.
pub view Register(on.close) {
  live lines = reading.dug.entries.map(line_of)
  live columns = [
    column("number", "No."),
    column("jug", "Jug"),
    column("along", "Along, m", numeric: true),
    column("out", "Out, m", numeric: true),
    column("weight", "Weight, g", numeric: true),
    column("thickness", "Thickness, mm", numeric: true),
    column("curve", "Radius, mm", numeric: true),
    column("counted", "Counted", has_data: false),
  ]
  live table = data_table.table(@lines, line => "{line.number}", @columns)

  <Dialog class="register" aria-label="Register of finds" on.close={on.close()}>
    <div class="row">
      <h2>"Register of finds"</h2>
      <button class="end" on.click={on.close()}>"Close"</button>
    </div>
    <p class="muted">
      "Pins are measured along the back wall from its left end, and out from its face."
    </p>
    <data_table.Table table={@table} label="Finds">
      view cell(line, field) {
        match field {
          "along" => "{line.along.to_fixed(2)}"
          "out" => "{line.out.to_fixed(2)}"
          "thickness" => "{line.thickness.to_fixed(1)}"
          "counted" => <input
            type="checkbox"
            aria-label="Counted: No. {line.number}"
            checked={not reading.left_out.has(line.number - 1)}
            on.change={counting.toggle_pin(line.number - 1)}
          />
          else => "{@table.cell_text(line, field)}"
        }
      }
    </data_table.Table>
    <data_table.Footer table={@table}/>

    // The rest of the page is hidden from a screen reader while this is open.
    <div class="sr-only"><Findings/></div>
    <Refusal class="in-register"/>
  </Dialog>
}

// Every piece's size, and where to chalk it on the roll.
import fields
import extra/data_table { Column, Query, column }
import ../rules/layout { Cut }
import ../rules/panels { Panel, Part, source_of }
import ../rules/job { Job }
import ../rules/piece { Hand }
import ../rules/plan { Plan }
import ../rules/units { cm, in_cm }
import ../spotlight
import ../workshop

data Line {
  order: Int,
  part: Part,
  tag: Text,
  panel: Text,
  width: Int,
  height: Int,
  start: Int,
  near: Int,
  note: Text,
}

pub Line is fields.Fields

const columns: List<Column> = [
  column("order", "No."),
  column("panel", "Panel"),
  column("width", "Width", numeric: true),
  column("height", "Height", numeric: true),
  column("start", "From end", numeric: true),
  column("near", "From edge", numeric: true),
  column("note", "Note", sortable: false),
]

fn lines_of(plan: Plan, job: Job) -> List<Line> {
  var lines = List<Line>()
  for panel in plan.panels {
    cuts = plan.cuts_of(panel.number)
    for cut in cuts.sorted_by(it => (it.piece.chair, it.piece.twin, it.piece.section else 0)) {
      lines.push(Line {
        order: lines.size,
        part: panel.part,
        tag: cut.piece.label(),
        panel: panel.part.label,
        width: cut.piece.cut_across(:upright),
        height: cut.piece.cut_along(:upright),
        start: cut.area.start,
        near: cut.area.near,
        note: note_on(cut, panel, job),
      })
    }
  }

  lines
}

// A left and a right only differ in where their motifs are.
fn side_of(cut: Cut) -> Hand? {
  if cut.piece.motif is none { none } else { cut.piece.hand }
}

fn note_on(cut: Cut, panel: Panel, job: Job) -> Text {
  finish = job.finish
  var notes = List<Text>()
  if job.chairs > 1 { notes.push("chair {cut.piece.chair + 1}") }
  if side_of(cut) is some(hand) { notes.push(hand.name) }
  if source_of(panel.part, finish) == :plain { notes.push("plain cloth") }
  if cut.heading == :sideways { notes.push("sideways") }
  if cut.piece.section is not none {
    notes.push(if cut.piece.motif is none { "joined" } else { "joined to match" })
  } else if cut.piece.motif is not none {
    notes.push("motif centered")
  }

  if panel.part == :piping and finish.piping != :straight {
    notes.push("cut into {cm(40)} strips at 45°")
  }

  notes.join(", ")
}

pub view CuttingList() {
  // No job has this many pieces, so the whole list is on one page.
  var query = Query { page_size: 1000 }
  live lines = lines_of(workshop.plan, workshop.job)
  live table =
    data_table.table(@lines, line => "{line.order}", columns, @query, on.query: @query = value)

  <figure id="cutting-list">
    <figcaption>
      <b class="caps">"Table 1"</b>
      "Cutting list of {@lines.size} pieces, in centimeters, with seam allowance. "
      "Measure from the cut end, and from the edge that’s beside the tape."
      if workshop.plan.own.cuts.any(cut => side_of(cut) is not none) {
        " Left and right are as you face the chair, so lay the cloth face up, as in Fig. 3."
      }
    </figcaption>
    <data_table.Table table={@table} label="Cutting list" cards={false}>
      view row(index, row) {
        part = row.record.part
        <data_table.TableRow
          table={@table}
          index={index}
          row={row}
          cell={Cell}
          class.lit={spotlight.is_on(part)}
          on.pointerenter={spotlight.point_at(part)}
          on.pointerleave={spotlight.point_at(none)}
        />
      }
    </data_table.Table>
  </figure>
}

view Cell(line: Line, field: Text) {
  match field {
    "order" => <b>{line.tag}</b>
    "panel" => <button class="plain" on.click={spotlight.toggle_pin(line.part)}>
      {line.panel}
    </button>
    "width" => "{in_cm(line.width)}"
    "height" => "{in_cm(line.height)}"
    "start" => "{in_cm(line.start)}"
    "near" => "{in_cm(line.near)}"
    else => <i>{line.note}</i>
  }
}

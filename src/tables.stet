// The finished tables, and the CSV file that holds them.
import csv
import ./chains { Chain }
import ./linking { Linked }
import ./marks { Equivalent, Marks, show }
import ./plan { Paper, Plan }
import ./scores { Scores }
import ./support

pub data Row {
  raw: Marks,
  reported: Marks,
  equivalent: Equivalent,
  support: Size,
  thin_near: List<Size> = [],  // positions in the plan's cutoffs
}

pub data Table { paper: Paper, chain: Chain, rows: List<Row> }
pub data Results { tables: List<Table> = [], unlinked: List<Paper> = [] }

pub fn build(plan: Plan, scores: Scores) -> Results {
  var results = Results {}
  for at, entry in linking.link_all(plan, scores) {
    paper = plan.papers[at]
    if entry is some(linked) {
      rows = rows_of(plan, paper, linked, support.along_chain(plan, scores, linked.stages))
      results.tables.push(Table { paper, chain: linked.chain, rows })
    } else {
      results.unlinked.push(paper)
    }
  }

  results
}

fn rows_of(plan: Plan, paper: Paper, linked: Linked, counts: [Size]) -> List<Row> {
  claim result.size == linked.conversion.reported.size
  claim every at, row in result {
    row.raw.units == at * paper.step.units and row.reported == linked.conversion.reported[at]
  }

  // Equal scores convert alike, and a higher score never converts to a lower one.
  claim every a in result {
    every b in result {
      if a.raw <= b.raw { a.reported <= b.reported }
    }
  }

  reported = linked.conversion.reported
  var rows = List.filled_by(reported.size, at => Row {
    raw: paper.score(at),
    reported: reported[at],
    equivalent: linked.on_reference()[at],
    support: counts[at],
  })

  for position, cutoff in plan.cutoffs {
    for at in support.thin_near(plan, cutoff, reported, counts) {
      rows[at].thin_near.push(position)
    }
  }

  rows
}

pub fn to_csv(plan: Plan, tables: [Table]) -> Text {
  var sheet = csv.Writer.for_people(',', line_ending: :lf)
  sheet.write_row(["paper", "raw", "reported", "equivalent", "support", "thin_near"])
  for table in tables {
    for row in table.rows {
      sheet.write_row([
        table.paper.name,
        show(row.raw),
        show(row.reported),
        row.equivalent.text().without_trailing_zeros(),
        "{row.support}",
        row.thin_near.map(cutoff => plan.cutoffs[cutoff].name).join(" / "),
      ])
    }
  }

  "\u{feff}" + sheet.take_text()  // Without this mark, Excel garbles Vietnamese names.
}

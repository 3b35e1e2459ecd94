// Builds the finished tables, with their rulings, support and cautions.
import ./cautions { Caution, about_chains, about_cutoffs }
import ./chains { Chain }
import ./linking { Linked, is_sound, reports_last_stage }
import ./marks { Equivalent, Marks }
import ./plan { Plan }
import ./routing { leaves_out_only_barred }
import ./scores { Scores }
import ./screening { Pair, are_screened }
import ./support { is_support, lies_near }
import ./unlinked { Unlinked }

pub data Row {
  raw: Marks,
  reported: Marks,
  equivalent: Equivalent,
  support: Size,
  thin_near: List<Size> = [],  // positions in the plan's cutoffs
  calculated: Marks? = none,   // the score that a ruling replaced, even with the same one
}

// `linked` says how the paper's scores were calculated, and `rows` what's published for them.
pub data Table { paper: Size, linked: Linked, rows: List<Row>, cautions: List<Caution> }

pub data Results { pairs: List<Pair> = [], tables: List<Table> = [], unlinked: List<Unlinked> = [] }

pub fn build(plan: Plan, scores: Scores) -> Results {
  claim if succeeds { are_screened(plan, scores, result.pairs) }
  claim if succeeds {
    every table in result.tables { keeps_the_rules(plan, scores, result.pairs, table) }
  }

  // Each paper has one table, or else is listed as unlinked.
  claim if succeeds {
    every paper in 0..plan.papers.size {
      result.tables.count(table => table.paper == paper)
          + result.unlinked.count(entry => entry.paper == paper)
        == 1
    }
  }

  claim if succeeds {
    leaves_out_only_barred(plan, result.pairs, chains_of(plan, result.tables))
  }

  pairs = screening.screen_all(plan, scores)
  entries = linking.link_all(plan, scores, pairs)
  chain_cautions = about_chains(entries)
  var tables = List<Table>(), left_out = List<Size>()
  spec found = entries
  for paper, entry in take entries {
    invariant every table in tables { keeps_the_rules(plan, scores, pairs, table) }
    invariant every table in tables { found[table.paper]?.chain == table.linked.chain }
    invariant every at in 0..found.size { left_out.has(at) == (at < paper and found[at] is none) }

    invariant every at in 0..found.size {
      tables.count(table => table.paper == at) + left_out.count_of(at)
        == if at < paper { 1 } else { 0 }
    }

    if take entry is some(linked) {
      tables.push(table_of(plan, scores, paper, linked, chain_cautions[paper]))
    } else {
      left_out.push(paper)
    }
  }

  Results { pairs, tables, unlinked: unlinked.explain(plan, pairs, left_out) }
}

// Each paper's chain, or none if it has no table.
spec fn chains_of(plan: Plan, tables: [Table]) -> [Chain?] {
  range_list(0, plan.papers.size)
    .map(paper => tables.first_where(table => table.paper == paper)?.linked.chain)
}

pub spec fn keeps_the_rules(plan: Plan, scores: Scores, pairs: [Pair], table: Table) -> Bool {
  table.paper < plan.papers.size
    and is_sound(plan, scores, pairs, table.paper, table.linked)
    and never_falls(table.rows)
    and is_on_scale(plan, table.rows)
    and follows_rulings(plan, table.paper, table.rows)
    and shows_its_stages(plan, scores, table)
    and points_out_thin_scores(plan, table.rows)
}

// Equal scores convert alike, and a higher score never converts to a lower one.
spec fn never_falls(rows: [Row]) -> Bool {
  every a in rows {
    every b in rows {
      if a.raw <= b.raw { a.reported <= b.reported }
    }
  }
}

// Each row reports a permitted score. Its equivalent is within the reference's range, and the score
// that was calculated for it is the nearest permitted one.
spec fn is_on_scale(plan: Plan, rows: [Row]) -> Bool {
  out_of = plan.papers[plan.reference].max
  every row in rows {
    calculated = row.calculated else row.reported
    0 <= row.equivalent.units <= out_of.units * 10_000
      and plan.scale.permits(row.reported)
      and plan.scale.permits(calculated)
      and plan.scale.is_nearest(calculated, row.equivalent, out_of)
  }
}

// A row with a ruling on its own paper reports as ruled, and is marked for the report. No other is.
spec fn follows_rulings(plan: Plan, paper: Size, rows: [Row]) -> Bool {
  every row in rows {
    match plan.rulings.get((paper, row.raw)) {
      some(ruled) => row.reported == ruled and row.calculated is not none
      none => row.calculated is none
    }
  }
}

// Each raw score has a row, with its worth at the last stage and its support along the way.
spec fn shows_its_stages(plan: Plan, scores: Scores, table: Table) -> Bool {
  last = table.linked.stages.last() else return false
  table.rows.size == last.equivalents.size and every at, row in table.rows {
    row.raw.units == at * plan.papers[table.paper].step.units
      and row.equivalent == last.equivalents[at]
      and is_support(plan, scores, table.linked.stages, at, row.support)
  }
}

// A row names a cutoff exactly when it's thin and near that cutoff.
spec fn points_out_thin_scores(plan: Plan, rows: [Row]) -> Bool {
  reported = rows.map(row => row.reported)
  every position, cutoff in plan.cutoffs {
    every at, row in rows {
      row.thin_near.has(position)
        == (row.support < plan.min_support and lies_near(plan, cutoff, reported, at))
    }
  }
}

fn table_of(
  plan: Plan,
  scores: Scores,
  paper: Size,
  take linked: Linked,
  chain_cautions: [Caution],
) -> Table {
  claim if succeeds { result.paper == paper and result.linked == linked }
  claim if succeeds {
    never_falls(result.rows)
      and follows_rulings(plan, paper, result.rows)
      and points_out_thin_scores(plan, result.rows)
  }

  claim if succeeds and reports_last_stage(plan, linked) {
    is_on_scale(plan, result.rows) and shows_its_stages(plan, scores, result)
  }

  rows = rows_of(plan, paper, linked, support.along_chain(plan, scores, linked.stages))
  (lowest, highest) = (rows[0].reported, rows[rows.size - 1].reported)
  cautions = chain_cautions + about_cutoffs(plan, lowest, highest)
  Table { paper, linked, rows, cautions }
}

fn rows_of(plan: Plan, paper: Size, linked: Linked, counts: [Size]) -> List<Row> {
  claim if succeeds {
    result.size == linked.conversion.reported.size and every at, row in result {
      row.raw.units == at * plan.papers[paper].step.units
        and plan.scale.permits(row.reported)
        and (row.calculated else row.reported) == linked.conversion.reported[at]
        and row.equivalent == linked.on_reference()[at]
        and row.support == counts[at]
    }
  }

  claim if succeeds {
    never_falls(result)
      and follows_rulings(plan, paper, result)
      and points_out_thin_scores(plan, result)
  }

  published = linked.conversion.with_rulings(plan, paper)
  reported = published.reported
  var rows = List.filled_by(reported.size, at => {
    raw = plan.papers[paper].score(at)
    Row {
      raw,
      reported: reported[at],
      equivalent: linked.on_reference()[at],
      support: counts[at],
      calculated: plan.ruling(paper, raw).map(_ => linked.conversion.reported[at]),
    }
  })

  for position, cutoff in plan.cutoffs {
    invariant every other, earlier in plan.cutoffs {
      every at, row in rows {
        row.thin_near.has(other)
          == (other < position
            and counts[at] < plan.min_support
            and lies_near(plan, earlier, reported, at))
      }
    }

    flag(edit rows, support.thin_near(plan, cutoff, reported, counts), position)
  }

  // The claim reads the reported scores back from the rows, and flagging left them alone.
  prove rows.map(row => row.reported) == reported
  rows
}

fn flag(edit rows: [Row], thin: [Size], cutoff: Size) {
  claim every at, row in rows {
    every other: Size {
      row.thin_near.has(other)
        == ((old rows)[at].thin_near.has(other) or (other == cutoff and thin.has(at)))
    }
  }

  for at in thin { rows[at].thin_near.push(cutoff) }
}

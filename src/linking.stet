// Builds the conversion table of every paper that can be linked to the reference.
import ./chains { Chain, Hop, have_common_question, is_chain }
import ./conversion { Conversion }
import ./equating { Equating, Link }
import ./evidence
import ./marks { Equivalent, as_equivalent }
import ./plan { Plan }
import ./scores { Scores }

// What each of a paper's raw scores is worth on one paper of its chain.
pub data Stage { paper: Size, equivalents: List<Equivalent> }

// `stages` begins with the paper itself and ends with the reference.
pub data Linked { chain: Chain, stages: List<Stage>, conversion: Conversion }

pub fn Linked.on_reference(self) -> [Equivalent] { @stages[@stages.size - 1].equivalents }

pub type LinkingError = no_candidates(paper: Text) | wrong_answer(paper: Text)

// Returns an entry for each paper, which is none if it has no chain to the reference.
pub fn link_all(plan: Plan, scores: Scores) -> List<Linked?> {
  claim if succeeds {
    result.size == plan.papers.size and result[plan.reference] is not none
  }

  claim if succeeds {
    every paper, entry in result {
      if entry is some(linked) { is_sound(plan, paper, linked) }
    }
  }

  // No paper that could be linked is left out.
  claim if succeeds {
    every a in 0..plan.papers.size {
      every b in 0..a {
        if have_common_question(plan, a, b) { (result[a] is none) == (result[b] is none) }
      }
    }
  }

  for at, paper in plan.papers {
    if scores.by_total(at).sum() == 0 { fail LinkingError.no_candidates(paper.name) }
  }

  found = chains.find(plan, possible_hops(plan, scores))
  var entries = List<Linked?>()
  for paper, way in found {
    invariant every at in 0..paper { (entries[at] is none) == (found[at] is none) }

    entries.push(if way is some(chain) { link(plan, scores, paper, chain) } else { none })
  }

  entries
}

// The paper has a real chain, and a table on the plan's scale with one row for each raw score.
pub spec fn is_sound(plan: Plan, paper: Size, linked: Linked) -> Bool {
  is_chain(plan, paper, linked.chain)
    and linked.conversion.scale == plan.scale
    and linked.conversion.reported.size == plan.papers[paper].score_count()
}

// If the two papers have a question in common, there's a hop each way between them.
spec fn covers(plan: Plan, hops: [Hop], a: Size, b: Size) -> Bool {
  if have_common_question(plan, a, b) {
    (any hop in hops { hop.source == a and hop.target == b })
      and (any hop in hops { hop.source == b and hop.target == a })
  } else {
    true
  }
}

fn possible_hops(plan: Plan, scores: Scores) -> List<Hop> {
  claim if succeeds {
    every hop in result { have_common_question(plan, hop.source, hop.target) }
  }

  claim if succeeds {
    every a in 0..plan.papers.size {
      every b in 0..a { covers(plan, result, a, b) }
    }
  }

  var hops = List<Hop>()
  for a in 0..plan.papers.size {
    for b in 0..a {
      invariant every done in 0..a {
        every other in 0..done { covers(plan, hops, done, other) }
      }

      if not plan.shared.any(question => question.is_on(a) and question.is_on(b)) { continue }
      measured = evidence.measure(scores.group(a, b), scores.group(b, a), plan.shared_marks(a, b))
      hops.push(Hop { source: a, target: b, evidence: measured })
      hops.push(Hop { source: b, target: a, evidence: measured })
    }
  }

  hops
}

fn link(plan: Plan, scores: Scores, at: Size, chain: Chain) -> Linked {
  proved require is_chain(plan, at, chain)
  claim if succeeds { is_sound(plan, at, result) }

  paper = plan.papers[at]
  raw = List.filled_by(paper.score_count(), steps => as_equivalent(paper.score(steps)))
  var stages: List<Stage> = [Stage { paper: at, equivalents: raw }]
  if not chain.is_empty() {
    answer = Equating.follow(chain.map(hop => with_groups(hop, scores)))
    if answer.size != chain.size or answer.any(equivalents => equivalents.size != raw.size) {
      fail LinkingError.wrong_answer(paper.name)
    }

    for step, hop in chain {
      stages.push(Stage { paper: hop.target, equivalents: answer[step] })
    }
  }

  out_of = plan.papers[plan.reference].max
  conversion = Conversion.of(stages[stages.size - 1].equivalents, out_of, plan.scale)
    else fail LinkingError.wrong_answer(paper.name)
  Linked { chain, stages, conversion }
}

fn with_groups(hop: Hop, scores: Scores) -> Link {
  Link {
    method: hop.method(),
    source: scores.group(hop.source, hop.target),
    target: scores.group(hop.target, hop.source),
  }
}

// Builds the conversion table of every paper that can be linked to the reference.
import ./barring { is_barred }
import ./chains { Chain, Hop, is_chain }
import ./conversion { Conversion }
import ./equating { Equating, Link }
import ./evidence { Summary, describes, has_pythons_correlation, head_count, summarizes }
import ./marks { Equivalent, Hundredths, as_equivalent }
import ./methods { choose }
import ./plan { Plan, have_common_question }
import ./routing { leaves_out_only_barred }
import ./scores { Scores }
import ./screening { Pair, are_screened }

// What each of a paper's raw scores is worth on one paper of its chain.
pub data Stage { paper: Size, equivalents: List<Equivalent> }

// How a paper's scores reach the reference. The reference's own has no hops, and a gap of zero.
pub data Linked {
  chain: Chain,
  gap: Hundredths,         // how much stronger its group is than the next on its chain
  stages: List<Stage>,     // from the paper itself to the reference
  conversion: Conversion,  // as calculated, before any rulings
}

pub fn Linked.on_reference(self) -> [Equivalent] { @stages[@stages.size - 1].equivalents }

pub type LinkingError = no_candidates(paper: Text) | wrong_answer(paper: Text)

// Returns an entry for each paper, which is none if it has no chain to the reference.
pub fn link_all(plan: Plan, scores: Scores, pairs: [Pair]) -> List<Linked?> {
  proved require are_screened(plan, scores, pairs)

  claim if succeeds {
    leaves_out_only_barred(plan, pairs, result.map(entry => entry?.chain))
  }

  claim if succeeds {
    every paper, entry in result {
      if entry is some(linked) { is_sound(plan, scores, pairs, paper, linked) }
    }
  }

  for at, paper in plan.papers {
    if scores.candidates(at) == 0 { fail LinkingError.no_candidates(paper.name) }
  }

  found = routing.find(plan, pairs, possible_hops(plan, scores, pairs))
  var entries = List<Linked?>()
  for paper, way in found {
    invariant every at in 0..paper { entries[at]?.chain == found[at] }
    invariant every at, entry in entries {
      if entry is some(linked) { is_sound(plan, scores, pairs, at, linked) }
    }

    if way is some(chain) {
      linked = link(plan, scores, paper, chain)
      prove is_sound(plan, scores, pairs, paper, linked)
      entries.push(linked)
    } else {
      entries.push(none)
    }
  }

  // The chains are still those that were found, so what `routing.find` claims holds of them.
  prove leaves_out_only_barred(plan, pairs, found)
  prove entries.map(entry => entry?.chain) == found
  entries
}

// The paper has a real chain, and a table that reports what its scores are worth at the end of it.
pub spec fn is_sound(
  plan: Plan,
  scores: Scores,
  pairs: [Pair],
  paper: Size,
  linked: Linked,
) -> Bool {
  is_chain(plan, paper, linked.chain)
    and not is_barred(pairs, linked.chain)
    and (every hop in linked.chain { is_measured(plan, scores, hop) })
    and (every hop in linked.chain { has_enough_candidates(plan, scores, hop) })
    and (every hop in linked.chain { rests_on_kept(pairs, hop) })
    and are_stages(plan, paper, linked.chain, linked.stages)
    and came_from_python(scores, linked.chain, linked.stages)
    and is_pythons_gap(scores, linked.chain, linked.gap)
    and reports_last_stage(plan, linked)
}

// The hop's evidence is that of the candidates who sat its two papers, on its own questions.
spec fn is_measured(plan: Plan, scores: Scores, hop: Hop) -> Bool {
  source = scores.group(hop.source, hop.questions)
  target = scores.group(hop.target, hop.questions)
  describes(hop.evidence, source, target, plan.units_of(hop.questions))
    and has_pythons_correlation(hop.evidence, source, target)
    and hop.target_candidates == head_count(target)
}

spec fn has_enough_candidates(plan: Plan, scores: Scores, hop: Hop) -> Bool {
  head_count(scores.group(hop.source, hop.questions)) >= plan.min_candidates
    and head_count(scores.group(hop.target, hop.questions)) >= plan.min_candidates
}

// The hop joins a pair that makes a link, and uses just the questions that the pair kept.
spec fn rests_on_kept(pairs: [Pair], hop: Hop) -> Bool {
  any pair in pairs {
    pair.first == min(hop.source, hop.target)
      and pair.second == max(hop.source, hop.target)
      and pair.makes_link
      and hop.questions == pair.kept
  }
}

// There's a stage for each paper of the chain, and the first has all of the paper's raw scores.
spec fn are_stages(plan: Plan, paper: Size, chain: [Hop], stages: [Stage]) -> Bool {
  own = plan.papers[paper]
  stages.size == chain.size + 1
    and stages[0].paper == paper
    and (every step, hop in chain { stages[step + 1].paper == hop.target })
    and (every stage in stages { stage.equivalents.size == own.max.units / own.step.units + 1 })
    and every steps, raw in stages[0].equivalents { raw.units == steps * own.step.units * 10_000 }
}

// The later stages are Python's answer when it was asked to follow this very chain.
spec fn came_from_python(scores: Scores, chain: [Hop], stages: [Stage]) -> Bool {
  chain.size == 0
    or any Equating.follow(links) returned answer {
      links.size == chain.size
        and answer.size == chain.size
        and stages.size == chain.size + 1
        and every step, hop in chain {
          asks_for(links[step], scores, hop) and stages[step + 1].equivalents == answer[step]
        }
    }
}

// The gap is Python's answer for the two groups of the chain's first link.
spec fn is_pythons_gap(scores: Scores, chain: [Hop], gap: Hundredths) -> Bool {
  if chain.first() is some(hop) {
    any Equating.gap(source, target) returned found {
      source == scores.group(hop.source, hop.questions)
        and target == scores.group(hop.target, hop.questions)
        and found == gap
    }
  } else {
    gap == 0
  }
}

// The link has the hop's groups, the right way round, and the method that its evidence allows.
spec fn asks_for(request: Link, scores: Scores, hop: Hop) -> Bool {
  request.method == choose(hop.evidence)
    and request.source == scores.group(hop.source, hop.questions)
    and request.target == scores.group(hop.target, hop.questions)
}

pub spec fn reports_last_stage(plan: Plan, linked: Linked) -> Bool {
  last = linked.stages.last() else return false
  out_of = plan.papers[plan.reference].max
  linked.conversion.scale == plan.scale
    and linked.conversion.reported.size == last.equivalents.size
    and every at, score in last.equivalents {
      0 <= score.units <= out_of.units * 10_000
        and plan.scale.is_nearest(linked.conversion.reported[at], score, out_of)
    }
}

// If the pair makes a link, there's a hop each way between its papers.
spec fn has_hops_for(hops: [Hop], pair: Pair) -> Bool {
  if pair.makes_link {
    (any hop in hops { hop.source == pair.first and hop.target == pair.second })
      and (any hop in hops { hop.source == pair.second and hop.target == pair.first })
  } else {
    true
  }
}

fn possible_hops(plan: Plan, scores: Scores, pairs: [Pair]) -> List<Hop> {
  proved require are_screened(plan, scores, pairs)

  claim if succeeds {
    every hop in result { rests_on_kept(pairs, hop) and is_measured(plan, scores, hop) }
  }

  claim if succeeds {
    every hop in result {
      have_common_question(plan, hop.source, hop.target)
        and has_enough_candidates(plan, scores, hop)
    }
  }

  claim if succeeds {
    every pair in pairs { has_hops_for(result, pair) }
  }

  summaries = summarize_all(scores, pairs)
  var hops = List<Hop>()
  for pair in pairs {
    invariant every hop in hops { rests_on_kept(pairs, hop) and is_measured(plan, scores, hop) }

    if not pair.makes_link { continue }
    (a, b, questions) = (pair.first, pair.second, pair.kept)
    sat_a = summaries.get((a, questions)) else panic("both of a link's groups are summarized")
    sat_b = summaries.get((b, questions)) else panic("both of a link's groups are summarized")
    prove is_summary(scores, a, questions, sat_a) and is_summary(scores, b, questions, sat_b)
    measured = evidence.measure(sat_a, sat_b, plan.marks_of(questions))
    there = Hop {
      source: a,
      target: b,
      questions,
      target_candidates: sat_b.size,
      evidence: measured,
    }

    back = Hop { ..there, source: b, target: a, target_candidates: sat_a.size }
    prove is_measured(plan, scores, there)
    prove is_measured(plan, scores, back)
    hops.push(there)
    hops.push(back)
  }

  hops
}

// By a paper and the questions that it's scored on. Most of a paper's pairs keep the same ones.
type Summaries = Map<(Size, List<Size>), Summary>

spec fn are_summaries(scores: Scores, known: Summaries) -> Bool {
  every key, summary in known { is_summary(scores, key.0, key.1, summary) }
}

spec fn is_summary(scores: Scores, paper: Size, questions: [Size], summary: Summary) -> Bool {
  summarizes(summary, scores.group(paper, questions)) and summary.size == scores.turnout(paper)
}

fn summarize_all(scores: Scores, pairs: [Pair]) -> Summaries {
  claim if succeeds { are_summaries(scores, result) }

  var known: Summaries = Map()
  for pair in pairs {
    if not pair.makes_link { continue }
    for paper in [pair.first, pair.second] {
      if known.has((paper, pair.kept)) { continue }
      known[(paper, pair.kept)] = evidence.summarize(scores.group(paper, pair.kept))
    }
  }

  known
}

fn link(plan: Plan, scores: Scores, at: Size, chain: Chain) -> Linked {
  claim if succeeds {
    result.chain == chain
      and are_stages(plan, at, chain, result.stages)
      and came_from_python(scores, chain, result.stages)
      and is_pythons_gap(scores, chain, result.gap)
      and reports_last_stage(plan, result)
  }

  paper = plan.papers[at]
  raw = List.filled_by(paper.score_count(), steps => as_equivalent(paper.score(steps)))
  var stages: List<Stage> = [Stage { paper: at, equivalents: raw }]
  var gap: Hundredths = 0
  if not chain.is_empty() {
    links = chain.map(hop => with_groups(hop, scores))
    gap = Equating.gap(links[0].source, links[0].target)
    answer = Equating.follow(links)
    if answer.size != chain.size or answer.any(equivalents => equivalents.size != raw.size) {
      fail LinkingError.wrong_answer(paper.name)
    }

    for step, hop in chain {
      stages.push(Stage { paper: hop.target, equivalents: answer[step] })
    }
  }

  out_of = plan.papers[plan.reference].max
  conversion = Conversion.of(stages[stages.size - 1].equivalents, out_of, plan.scale)
    else fail LinkingError.wrong_answer(paper.name)
  Linked { chain, gap, stages, conversion }
}

fn with_groups(hop: Hop, scores: Scores) -> Link {
  Link {
    method: hop.method(),
    source: scores.group(hop.source, hop.questions),
    target: scores.group(hop.target, hop.questions),
  }
}

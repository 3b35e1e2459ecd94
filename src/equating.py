"""Equating of unlike groups by their shared questions. This answers the port in equating.stet.

Every method first estimates how both groups together would have scored on each paper, and then
matches those two results. See Kolen and Brennan, Test Equating, Scaling, and Linking, chapters 4
and 5.
"""
from bisect import bisect_left, bisect_right
from collections import Counter
from decimal import Decimal
from fractions import Fraction
from itertools import accumulate
from math import floor, isqrt, lcm, sqrt
from operator import mul
from statistics import fmean

from stet import Method

PLACES = 6  # of an Equivalent, in marks.stet
LIMIT = 1_000_000  # of an Equivalent, on either side of zero
HALF = Fraction(1, 2)


class Moments:
    """The means, variances and covariance of some candidates' totals and shared scores."""

    def __init__(self, tallies):
        weights = [tally.candidates for tally in tallies]
        self.size = sum(weights)
        self.total_mean, totals = centered([tally.total for tally in tallies], weights)
        self.shared_mean, shared = centered([tally.shared for tally in tallies], weights)
        self.total_variance = fmean([x * x for x in totals], weights)
        self.shared_variance = fmean([v * v for v in shared], weights)
        self.covariance = fmean([x * v for x, v in zip(totals, shared)], weights)


def centered(scores, weights):
    """Returns the mean, and each score's distance from it."""
    # Subtracting as decimals first gives equal scores a variance of exactly zero.
    offsets = [float(score - scores[0]) for score in scores]
    mean = fmean(offsets, weights)
    return float(scores[0]) + mean, [offset - mean for offset in offsets]


def shared_mark_worth(link, source, target):
    """Returns how far the source's and the target's totals rise with each shared mark.

    A few candidates can't show that by themselves, so both groups are fitted with one slope, as a
    share of their papers' marks. Each candidate counts alike.
    """
    source_max, target_max = float(link.source.paper.max), float(link.target.paper.max)
    scatter = source.size * source.shared_variance + target.size * target.shared_variance

    # Shared scores that don't vary say nothing about the rest of the paper, but each shared mark is
    # still one mark of the total.
    if not scatter:
        return 1, 1
    rise = source.size * source.covariance / source_max + target.size * target.covariance / target_max
    return source_max * rise / scatter, target_max * rise / scatter


def balanced_mean(own, slope, everyone):
    """Estimates everyone's mean on one group's paper."""
    return Fraction(own.total_mean + slope * (everyone.shared_mean - own.shared_mean))


def length_ratio(link):
    return Fraction(link.target.paper.max) / Fraction(link.source.paper.max)


def match_means(link):
    """Returns the straight line that matches the means, and allows for the papers' lengths."""
    everyone = Moments([*link.source.tallies, *link.target.tallies])
    source, target = Moments(link.source.tallies), Moments(link.target.tallies)
    source_slope, target_slope = shared_mark_worth(link, source, target)
    source_mean = balanced_mean(source, source_slope, everyone)
    target_mean = balanced_mean(target, target_slope, everyone)
    stretch = length_ratio(link)
    return lambda score: target_mean + stretch * (score - source_mean)


def balanced_mean_and_spread(group, everyone):
    """Estimates how everyone would have done on this group's paper, by Tucker's method."""
    own = Moments(group.tallies)
    slope = own.covariance / own.shared_variance  # They vary, since the method needs a correlation.
    variance = own.total_variance + slope**2 * (everyone.shared_variance - own.shared_variance)
    return balanced_mean(own, slope, everyone), Fraction(sqrt(variance))


def match_means_and_spreads(link):
    """Returns the straight line that matches both."""
    everyone = Moments([*link.source.tallies, *link.target.tallies])
    source_mean, source_spread = balanced_mean_and_spread(link.source, everyone)
    target_mean, target_spread = balanced_mean_and_spread(link.target, everyone)
    stretch = target_spread / source_spread
    return lambda score: target_mean + stretch * (score - source_mean)


def shared_pools(link):
    """Maps each shared score to its pool: the nearest that both groups have, or the lower of two."""
    source = {tally.shared for tally in link.source.tallies}
    target = {tally.shared for tally in link.target.tallies}
    common = sorted(source & target)

    def nearest(score):
        above = bisect_right(common, score)
        return min(common[max(above - 1, 0):above + 1], key=lambda pool: abs(pool - score))

    return {score: nearest(score) for score in source | target}


def pool_sizes(tallies, pools):
    sizes = Counter()
    for tally in tallies:
        sizes[pools[tally.shared]] += tally.candidates
    return sizes


def balanced_shares(group, everyone, pools):
    """Estimates the share of everyone who'd get each raw score, by frequency estimation.

    The group's candidates in each pool stand in for everyone in that pool.
    """
    own = pool_sizes(group.tallies, pools)

    # With one denominator the sums are of integers, which is much quicker than adding fractions.
    denominator = lcm(*own.values())
    weight = {pool: everyone[pool] * denominator // size for pool, size in own.items()}
    counts = [0] * score_count(group.paper)
    for tally in group.tallies:
        counts[int(tally.total / group.paper.step)] += tally.candidates * weight[pools[tally.shared]]
    whole = sum(counts)
    return [Fraction(count, whole) for count in counts]


class Distribution:
    """Percentile ranks from 0 to 1, with each score's candidates spread over half a step each way."""

    def __init__(self, paper, shares):
        self.step = Fraction(paper.step)
        self.shares = shares
        self.below = list(accumulate(self.shares[:-1], initial=0))

    def rank(self, score):
        position = score / self.step + HALF
        at = floor(position)
        if at < 0:
            return 0
        if at >= len(self.shares):
            return 1
        return self.below[at] + (position - at) * self.shares[at]

    def score(self, rank, near):
        """Where nobody scored, a range of scores has one rank. This returns the closest to `near`."""
        score = near
        if rank > 0:
            score = max(score, self.score_within(bisect_left(self.below, rank) - 1, rank))
        if rank < 1:
            score = min(score, self.score_within(bisect_right(self.below, rank) - 1, rank))
        return score

    def score_within(self, at, rank):
        """Returns where the rank falls among the candidates who scored `at` steps."""
        return (at - HALF + (rank - self.below[at]) / self.shares[at]) * self.step


def match_ranks(link):
    """Returns the function that takes a score to the target's score of the same percentile rank."""
    pools = shared_pools(link)
    everyone = pool_sizes([*link.source.tallies, *link.target.tallies], pools)
    source = Distribution(link.source.paper, balanced_shares(link.source, everyone, pools))
    target = Distribution(link.target.paper, balanced_shares(link.target, everyone, pools))
    stretch = length_ratio(link)
    return lambda score: target.score(source.rank(score), near=stretch * score)


def score_count(paper):
    return int(paper.max / paper.step) + 1


def as_equivalent(score, low, high):
    """Rounds a score, and brings one that's beyond the range to the nearer end."""
    bounded = min(max(score, low), high)
    return Decimal(round(bounded * 10**PLACES)).scaleb(-PLACES)


# Evidence is compared with thresholds, where a float could turn 0.70 into 0.6999. So it's worked out
# exactly, from whole hundredths of a mark.
def exact_mean(scores, weights):
    return Fraction(sum(map(mul, scores, weights)), sum(weights))


def exact_covariance(first, second, weights):
    mean_product = exact_mean(map(mul, first, second), weights)
    return mean_product - exact_mean(first, weights) * exact_mean(second, weights)


def exact_variance(scores, weights):
    return exact_covariance(scores, scores, weights)


def shared_and_weights(group):
    weights = [tally.candidates for tally in group.tallies]
    return [int(100 * tally.shared) for tally in group.tallies], weights


def root_rounded_down(square):
    """Returns a fraction's square root, to two places."""
    return Decimal(isqrt(floor(square * 100**2))).scaleb(-2)


def root_rounded_up(square):
    root = root_rounded_down(square)
    return root if Fraction(root) ** 2 == square else root + Decimal("0.01")


def correlation(group):
    totals = [int(100 * tally.total) for tally in group.tallies]
    shared, weights = shared_and_weights(group)
    covariance = exact_covariance(totals, shared, weights)
    variances = exact_variance(totals, weights) * exact_variance(shared, weights)
    square = covariance**2 / variances if variances else 0
    return root_rounded_down(square) if covariance >= 0 else -root_rounded_up(square)


def gap(a, b):
    a_shared, a_weights = shared_and_weights(a)
    b_shared, b_weights = shared_and_weights(b)
    distance = exact_mean(a_shared, a_weights) - exact_mean(b_shared, b_weights)
    variance = exact_variance(a_shared + b_shared, a_weights + b_weights)
    size = root_rounded_up(distance**2 / variance if variance else 0)
    return size if distance >= 0 else -size


MATCHERS = {
    Method.mean: match_means,
    Method.linear: match_means_and_spreads,
    Method.percentile: match_ranks,
}


def follow(chain):
    paper = chain[0].source.paper
    scores = [steps * Fraction(paper.step) for steps in range(score_count(paper))]

    # Each link gets the last one's scores unrounded and unbounded, so errors don't build up.
    stages = []
    for number, link in enumerate(chain, start=1):
        convert = MATCHERS[link.method](link)
        scores = [convert(score) for score in scores]
        low, high = (0, Fraction(link.target.paper.max)) if number == len(chain) else (-LIMIT, LIMIT)
        stages.append([as_equivalent(score, low, high) for score in scores])
    return stages

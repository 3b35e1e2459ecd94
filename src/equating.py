"""Equating of unlike groups by their shared questions. This answers the port in equating.stet.

Every method first estimates how both groups together would have scored on each paper, and then
matches those two results. See Kolen and Brennan, Test Equating, Scaling, and Linking, chapters 4
and 5.
"""
from decimal import Decimal
from fractions import Fraction
from math import sqrt
from statistics import fmean

from stet import Method

PLACES = 6  # of an Equivalent, in marks.stet


class Moments:
    """The means, variances and covariance of some candidates' totals and shared scores."""

    def __init__(self, tallies):
        weights = [tally.candidates for tally in tallies]
        self.total_mean, totals = centered([tally.total for tally in tallies], weights)
        self.shared_mean, shared = centered([tally.shared for tally in tallies], weights)
        self.total_variance = fmean([x * x for x in totals], weights)
        self.shared_variance = fmean([v * v for v in shared], weights)
        self.covariance = fmean([x * v for x, v in zip(totals, shared)], weights)


def centered(scores, weights):
    """Returns the mean, and each score's distance from it."""
    # Subtracting as decimals first gives equal scores a variance of exactly zero.
    offsets = [float(score - scores[0]) for score in scores]
    mean = fmean(offsets, weights)
    return float(scores[0]) + mean, [offset - mean for offset in offsets]


def balanced_mean_and_spread(group, everyone):
    """Estimates how everyone would have done on this group's paper, by Tucker's method."""
    own = Moments(group.tallies)

    # Shared scores that don't vary say nothing about the rest of the paper, but each shared mark is
    # still one mark of the total.
    slope = own.covariance / own.shared_variance if own.shared_variance else 1
    mean = own.total_mean + slope * (everyone.shared_mean - own.shared_mean)
    variance = own.total_variance + slope**2 * (everyone.shared_variance - own.shared_variance)
    return Fraction(mean), Fraction(sqrt(variance))


def match_moments(link):
    """Returns the straight line that matches the means, and for a linear link the spreads too."""
    everyone = Moments([*link.source.tallies, *link.target.tallies])
    source_mean, source_spread = balanced_mean_and_spread(link.source, everyone)
    target_mean, target_spread = balanced_mean_and_spread(link.target, everyone)
    if link.method == Method.linear:
        slope = target_spread / source_spread
    else:
        slope = Fraction(link.target.paper.max) / Fraction(link.source.paper.max)
    return lambda score: target_mean + slope * (score - source_mean)


def raw_scores(paper):
    return [steps * Fraction(paper.step) for steps in range(int(paper.max / paper.step) + 1)]


def as_equivalent(score, paper):
    """Rounds a score, and brings one that's beyond the paper's range to the nearer end."""
    bounded = min(max(score, 0), Fraction(paper.max))
    return Decimal(round(bounded * 10**PLACES)).scaleb(-PLACES)


def follow(chain):
    # Each link gets the last one's scores unrounded and unbounded, so errors don't build up.
    scores = raw_scores(chain[0].source.paper)
    stages = []
    for link in chain:
        convert = match_moments(link)
        scores = [convert(score) for score in scores]
        stages.append([as_equivalent(score, link.target.paper) for score in scores])
    return stages

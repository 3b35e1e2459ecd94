// The statistics, which equating.py works out. Nothing is proved about its answers.
import glue
import ./marks { Equivalent, Hundredths }
import ./methods { Correlation, Method }
import ./scores { Group }

// Converts scores from one paper to another that shares questions with it.
pub data Link { method: Method, source: Group, target: Group }

pub port Equating {
  // Between the group's totals and shared scores. It's zero if either is the same for everyone.
  // It's rounded down, so that 0.696 doesn't pass for 0.70.
  correlation(group: Group) readonly -> Correlation fails glue.LibraryError

  // How far a's mean shared score is above b's, in standard deviations of both together. Its size
  // is rounded up, so that 0.252 doesn't escape the warning above 0.25.
  gap(a: Group, b: Group) readonly -> Hundredths fails glue.LibraryError

  // Carries each raw score of the first link's source along the chain. The result has a list for
  // each link, of what those scores are worth on its target. Only the last is kept within its
  // paper's range.
  follow(chain: [Link]) readonly -> List<List<Equivalent>> fails glue.LibraryError
}

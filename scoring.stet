// How both kinds of fit choose among their candidates, which are the orders of an autoregression,
// or the mixes of a sensor's parts.

part of noise

// How a fit weighs a simpler candidate against a closer one. A score has a penalty for each
// coefficient, or in a sensor fit for each part, and lower is better. For n values, that penalty is
// ln(n) for :bic, and 2 for :aic.
pub type Score = bic | aic

fn Score.penalty(self, count: Size) -> F64 {
  match self {
    :bic => F64(count).ln()
    :aic => 2.0
  }
}

fn first_lowest(scores: [F64]) -> Size {
  require not scores.is_empty()
  claim is_best(result, scores)

  var best = 0
  for at, score in scores {
    if score < scores[best] { best = at }
  }

  best
}

// No candidate has a lower score than the chosen one, and no earlier one has an equal score.
spec fn is_best(chosen: Int, scores: [F64]) -> Bool {
  0 <= chosen < scores.size
    and (every other in 0..scores.size { not (scores[other] < scores[chosen]) })
    and every earlier in 0..chosen { scores[earlier] != scores[chosen] }
}

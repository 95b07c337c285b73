// How the forecasts before and after a bridge are related.
part of review

// Finishing a bridge never raises the forecast.
proof fn forecast_never_rises(
  branch: Branch,
  earlier: [Size],
  peak: Int,
  later: [Size],
  food: Int,
) {
  require is_best(branch, earlier, peak) and is_best(branch, later, food)
  require earlier.size <= later.size and later[..earlier.size] == earlier
  claim food <= peak
}

// Some size of the next bridge keeps it.
proof fn some_bridge_keeps_forecast(branch: Branch, earlier: [Size], peak: Int) {
  require earlier.size < branch.gaps.size and is_best(branch, earlier, peak)
  claim any ants: Size { keeps_forecast(branch, earlier, peak, ants) }

  prove every plan: List<Size> {
    if is_plan(branch, earlier, plan) and tally_of(branch, plan) == peak {
      keeps_forecast(branch, earlier, peak, plan[earlier.size])
    }
  }
}

spec fn keeps_forecast(branch: Branch, earlier: [Size], peak: Int, ants: Size) -> Bool {
  earlier.sum() + ants <= branch.colony and is_best(branch, earlier + [ants], peak)
}

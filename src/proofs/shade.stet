// The facts about a dose's arithmetic that the rules of shades rest on.
part of shade

proof fn dose_grows(damp: Share, wet: Share, uptake: Uptake, near: Reach, far: Reach) {
  require damp <= wet, near <= far

  claim dose_at(damp, uptake, near) <= dose_at(wet, uptake, far)
}

proof fn dose_grows_with_uptake(wet: Share, less: Uptake, more: Uptake, reach: Reach) {
  require less <= more

  claim dose_at(wet, less, reach) <= dose_at(wet, more, reach)
}

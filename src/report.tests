import ./ensemble

test "a refusal shows the highest minimum, to three places, that the best model would reach" (
  drawn: u16,
) {
  // These are on a thousandth, a hair to either side of it, and well away from it.
  near = F64(drawn % 1000) / 1000.0
  best_fit =
    near * each(1.0, 1.0 - F64.epsilon() / 2.0, 1.0 + F64.epsilon()) + each(0.0, 0.0004, 0.0006)
  message = refusal(:no_model_fits(ensemble.Rejection { storm_name: "march", tried: 1, best_fit }))
  shown = message.words().last()?.to_float() else panic("the message ends with the fit")
  expect shown <= best_fit
  expect ((shown * 1000.0).round() + 1.0) / 1000.0 > best_fit
}

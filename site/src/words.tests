import ../../src/ballot { Bins }

test "a shortage's card gives the bins that are missing, and the part that's covered" (
  available: Bins,
  missing: Bins,
) {
  need = available + missing
  if missing == 0 { return }
  (short, some(rest)) = severity(available, need).cut_text(" short, enough for ")
    else panic("it doesn't say what the percentage is")
  covered = rest.strip_suffix("% of the need")?.to_int() else panic("it has no percentage")
  expect short == missing.with_commas()
  expect covered * need <= 100 * available < (covered + 1) * need
}

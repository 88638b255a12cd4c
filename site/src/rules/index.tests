import ../helpers/fixtures { Sketch, certificates_from, gauge, spare, standard, transfer, used }

test "every use has the chain that a plain search finds" (sketches: List<Sketch>) {
  index = Index(certificates_from(sketches))
  for instrument in [standard, transfer, gauge, spare] {
    for day in 0..26 {
      use = used(instrument, day)
      expect index.trace(use) == trace_up(index.certificates, use)
    }
  }
}

// A lemma that only an instrument's own certificates can cover its uses.
part of index

proof fn only_own_count(certificates: [Certificate], use: Use) {
  claim certificates.filter(it => it.covers(use))
    == certificates.filter(it => it.instrument == use.instrument).filter(it => it.covers(use))

  if not certificates.is_empty() { only_own_count(certificates[..certificates.size - 1], use) }
}

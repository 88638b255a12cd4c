// A lemma for what `Audit.standing` never calls traceable.
part of audit

proof fn clear_of_every_finding(audit: Audit, hop: Hop) {
  require not audit.spells.any(spell => spell.doubts(hop))

  claim not fails_next_check(hop.use, audit.lab)
  claim not drifted_since_certified(hop, audit.lab)
  claim is_cleared_independently(hop.use, audit.lab)

  lab = audit.lab
  prove every finding in lab.findings() { audit.spells.any(spell => spell.finding == finding) }
  prove every check in lab.certificates {
    if check.finding() is some(finding) { lab.findings().has(finding) }
  }
}

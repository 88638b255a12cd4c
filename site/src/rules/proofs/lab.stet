// Lemmas that a change to one certificate leaves alone the chains that it has no part in.
part of lab

proof fn saving_spares(was: [Certificate], now: [Certificate], new: Certificate) {
  require now == with_entry(was, new, it => it.id == new.id)

  claim spares_other_chains(was, now, new)

  prove every use: Use {
    if not touches(new, was, use) {
      was.filter(it => it.covers(use)) == now.filter(it => it.covers(use))
    }
  } by {
    saving_covers_alike(was, new, use)
  }

  spared_if_covered_alike(was, now, new)
}

proof fn removing_spares(was: [Certificate], now: [Certificate], gone: Certificate) {
  require now == was.filter(it => it.id != gone.id)

  claim spares_other_chains(was, now, gone)

  prove every use: Use {
    if not touches(gone, was, use) {
      was.filter(it => it.covers(use)) == now.filter(it => it.covers(use))
    }
  } by {
    removing_covers_alike(was, gone, use)
  }

  spared_if_covered_alike(was, now, gone)
}

proof fn spared_if_covered_alike(was: [Certificate], now: [Certificate], changed: Certificate) {
  require every use: Use {
    if not touches(changed, was, use) {
      was.filter(it => it.covers(use)) == now.filter(it => it.covers(use))
    }
  }

  claim spares_other_chains(was, now, changed)

  prove every use: Use {
    if not touches(changed, was, use) { in_force(was, use) == in_force(now, use) }
  } by {
    same_in_force(was, now, use)
  }

  prove every start: Use {
    if trace_up(was, start) returns _
        and trace_up(now, start) returns _
        and has_no_part(changed, was, trace_up(was, start)) {
      trace_up(was, start).hops == trace_up(now, start).hops
    }
  } by {
    same_hops(was, now, start)
  }
}

proof fn saving_covers_alike(was: [Certificate], new: Certificate, use: Use) {
  require not touches(new, was, use)

  claim was.map(it => if it.id == new.id { new } else { it }).filter(it => it.covers(use))
    == was.filter(it => it.covers(use))

  if not was.is_empty() { saving_covers_alike(was[..was.size - 1], new, use) }
}

proof fn removing_covers_alike(was: [Certificate], gone: Certificate, use: Use) {
  require not touches(gone, was, use)

  claim was.filter(it => it.id != gone.id).filter(it => it.covers(use))
    == was.filter(it => it.covers(use))

  if not was.is_empty() { removing_covers_alike(was[..was.size - 1], gone, use) }
}

// Says in a sentence or two why a chain has the standing that it has.
import locale
import ../editor
import ../logbook
import ../places
import ../rules/chain { Chain }
import ./labels { Tag }
import ./ladder { explain }

pub view Verdict(chain: Chain) {
  <div class="verdict stack">
    if chain.gap is some(gap) {
      <div class="alert danger">
        <p>
          "The chain breaks at {logbook.tag(gap.use.instrument)}, which was used on {locale.date(gap.use.day)}. "
          {explain(gap)}
        </p>
        <button class="small" on.click={editor.add_check(gap.use.instrument, none)}>
          "Enter a missing check"
        </button>
      </div>
    }
    for spell in logbook.audit.spells key spell.finding.source {
      position = spell.lowest_doubt(chain) else continue
      use = chain.uses()[position]
      <div class="alert warning">
        <p>
          "The chain relies on {logbook.tag(use.instrument)} as it was on {locale.date(use.day)}, and "
          <a href={places.of_finding(spell.finding.source)}>
            "the drift found on {locale.date(spell.finding.found_on)}"
          </a>
          " puts that day in doubt."
          if not spell.covers(use) {
            " The certificate in use, of {locale.date(chain.hops[position].certificate.checked_on)}, is from before that drift."
          }
        </p>
      </div>
    }
    if logbook.audit.standing(chain) == :traceable and chain.hops.last() is some(top) {
      <p>
        "The chain reaches the reference standard " <Tag id={top.use.instrument}/>
        " as it was on {locale.date(top.use.day)}, through {chain.hops.size.with_noun("certificate")}."
      </p>
    }
  </div>
}

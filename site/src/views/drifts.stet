// The list of findings of drift, beside the one that's open.
import locale
import ../editor
import ../logbook
import ../places
import ../rules/doubt { Spell }
import ./drift { DriftSheet }
import ./labels { Blank, NotFound }

pub view DriftScreen() {
  live tallies = logbook.audit.tallies().sorted_by(it => it.spell.finding.found_on).reversed()
  live spells = @tallies.map(it => it.spell)
  live open: Spell? = match places.open_finding {
    some(source) => @spells.first_where(it => it.finding.source == source)
    none => @spells.first()
  }

  <div class.browser={not @spells.is_empty()}>
    if @open is some(spell) {
      <DriftSheet key={spell.finding.source} spell={spell}/>
    } else if places.open_finding is none {
      <Blank title="Nothing has drifted">
        <p>
          "If an instrument turns out to have been wrong, report it to see which readings are in doubt."
        </p>
      </Blank>
    } else {
      <NotFound noun="finding"/>
    }
    if not @spells.is_empty() {
      <aside aria-label="All findings">
        <h2>"Findings of drift"</h2>
        <ul class="list">
          for tally in @tallies key tally.spell.finding.source {
            <Finding spell={tally.spell} count={tally.count} is_open={@open == tally.spell}/>
          }
        </ul>
        <button on.click={editor.add_drift(none)}>"Report drift"</button>
      </aside>
    }
  </div>
}

view Finding(spell: Spell, count: Size, is_open: Bool) {
  <li>
    <a href={places.of_finding(spell.finding.source)} aria-current={if is_open { "true" }}>
      <div>
        <span class="tag">{logbook.tag(spell.finding.instrument)}</span>
        <small>
          if spell.finding.source is :check(_) { "Found by a check" } else { "Found" }
          " on {locale.date(spell.finding.found_on)}"
        </small>
      </div>
      <span class="badge" class.warning={count > 0}>"{count} in doubt"</span>
    </a>
  </li>
}

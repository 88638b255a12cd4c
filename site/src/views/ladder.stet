// A chain written out hop by hop, from the standard down, with the uncertainty that it gathers.
import locale
import time { Date }
import ../figures
import ../logbook
import ../rules/audit { Assessment }
import ../rules/chain { Gap, Hop }
import ../rules/records { Certificate, Extension, Use }
import ../rules/uncertainty { Uncertainty }
import ./labels { Tag }

// `own` is what the reading at the foot of the chain adds, if there's one.
pub view Ladder(assessment: Assessment, day: Date, own: Uncertainty?) {
  live chain = assessment.chain
  live budget = assessment.budget

  <section>
    <hgroup>
      <h2>"The chain on {locale.date(day)}"</h2>
      <p>
        if @budget is none {
          "Nobody knows what lies above the break, so these can't be combined."
        } else {
          "Uncertainties combine on the way down, as the root of the sum of their squares, rounded up."
        }
      </p>
    </hgroup>
    <ol class="ladder">
      if @chain.gap is some(gap) { <GapRung gap={gap}/> }
      for i, hop in reverse @chain.hops key i {
        <li class="is-{logbook.audit.standing_at(hop.use).name}">
          <HopStory hop={hop}/>
          <Figures
            adds={hop.certificate.uncertainty}
            total={@budget?.at_hops[i]}
            most={@budget?.at_reading}
          />
        </li>
      }
      if own is some(adds) {
        <li class="is-{assessment.standing.name}">
          <div><h3>"The reading"</h3><p>"Its own noise and resolution"</p></div>
          <Figures adds={adds} total={@budget?.at_reading} most={@budget?.at_reading}/>
        </li>
      }
    </ol>
  </section>
}

view Heading(use: Use) {
  <h3><Tag id={use.instrument}/> " {logbook.instrument(use.instrument).name}"</h3>
}

view HopStory(hop: Hop) {
  <div>
    <Heading use={hop.use}/>
    <p class="story">
      "Used on {locale.date(hop.use.day)}"
      if logbook.audit.doubts(hop.use) { <b class="warning">", when it may have drifted"</b> }
      ". {describe(hop.certificate)}"
      if hop.needed_extension() is some(given) { " {describe_extension(given)}" }
    </p>
  </div>
}

pub fn describe(certificate: Certificate) -> Text {
  source = match certificate.against {
    some(better) => "Checked against {logbook.tag(better)}"
    none => "Certified as a reference standard"
  }

  "{source} on {locale.date(certificate.checked_on)}, valid through {locale.date(certificate.expires_on)}."
}

pub fn describe_extension(given: Extension) -> Text {
  "Extended on {locale.date(given.granted_on)} through {locale.date(given.through)}, for “{given.reason}”."
}

view GapRung(gap: Gap) {
  <li class="is-broken">
    <div>
      <Heading use={gap.use}/>
      <p class="story">"Used on {locale.date(gap.use.day)}. {explain(gap)}"</p>
    </div>
  </li>
}

pub fn explain(gap: Gap) -> Text {
  match gap.reason {
    :expired(certificate) => {
      last_day = certificate.last_day_as_of(gap.use.day)
      expired = "Its certificate had expired on {locale.date(last_day)}."
      if certificate.extension is some(given) and given.granted_on > gap.use.day {
        return "{expired} It wasn't extended until {locale.date(given.granted_on)}."
      }

      expired
    }
    :missing => "It had never been checked."
    :circular => "The checks of that day go round in a circle, and never reach a standard."
  }
}

// The bar is full at `most`, which is the total at the foot of the chain.
view Figures(adds: Uncertainty, total: Int?, most: Int?) {
  <div class="figures">
    <span class="adds">"adds {figures.exact(adds)}"</span>
    if total is some(here) and most is some(full) {
      <strong class="total">"± {figures.rounded(here)}"</strong>
      <div class="meter">
        <div style.width="{(100.0 * F64(here) / F64(max(full, 1))).round_to(1)}%"></div>
      </div>
    }
  </div>
}

// The sheet for one reading.
import locale
import ../figures
import ../logbook
import ../outcome { outcome_of }
import ../rules/records { Reading }
import ./labels { StandingBadge, Tag }
import ./record_buttons { RecordButtons }
import ./tracer { Tracer }
import ./verdict { Verdict }

pub view ReadingSheet(reading: Reading) {
  live outcome = outcome_of(logbook.audit, reading)

  <article class="sheet">
    <button class="link to-list" on.click={Window.scroll_to("readings")}>"All readings ↓"</button>
    <header>
      <hgroup>
        <h1>{reading.subject}</h1>
        <p>"Read from " <Tag id={reading.instrument}/> " on {locale.date(reading.taken_on)}"</p>
      </hgroup>
      <RecordButtons record={:reading(reading)} name={reading.subject}/>
    </header>
    <p class="result">
      <strong>{figures.value_of(reading)}</strong>
      if @outcome.figures is some(combined) {
        <span>"± {combined.absolute} ({combined.relative})"</span>
      } else {
        <span>"± unknown"</span>
      }
      <StandingBadge standing={@outcome.standing}/>
    </p>
    <Verdict chain={logbook.audit.chain(reading.use())}/>
    <Tracer key={reading.use()} use={reading.use()} own={reading.uncertainty}/>
  </article>
}

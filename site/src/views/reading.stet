// The sheet for one reading.
import locale
import ../figures
import ../logbook
import ../rules/audit { budget_of }
import ../rules/records { Reading }
import ./labels { StandingBadge, Tag }
import ./record_buttons { RecordButtons }
import ./tracer { Tracer }
import ./verdict { Verdict }

pub view ReadingSheet(reading: Reading) {
  live chain = logbook.audit.chain(reading.use())

  <article class="sheet">
    <button class="link to-list" on.click={Window.scroll_to("readings")}>"All readings ↓"</button>
    <header>
      <hgroup>
        <h1>{reading.subject}</h1>
        <p>"Read from " <Tag id={reading.instrument}/> " on {locale.date(reading.taken_on)}"</p>
      </hgroup>
      <RecordButtons record={:reading(reading)} name={reading.subject}/>
    </header>
    <p class="result">
      <strong>{figures.value_of(reading)}</strong>
      if budget_of(@chain, reading.uncertainty)?.at_reading is some(total) {
        <span>"± {figures.absolute(reading, total)} ({figures.rounded(total)})"</span>
      } else {
        <span>"± unknown"</span>
      }
      <StandingBadge standing={logbook.audit.standing(@chain)}/>
    </p>
    <Verdict chain={@chain}/>
    <Tracer key={reading.use()} use={reading.use()} own={reading.uncertainty}/>
  </article>
}

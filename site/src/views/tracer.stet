// The chain of one use, both drawn and written out, with a slider to try it on other days.
import locale
import time { Date }
import ../figures
import ../logbook
import ../rules/records { Use }
import ../rules/uncertainty { Uncertainty }
import ../timeline { Axis, lanes_above }
import ./chart { Chart, Frame, Legend, SliderLegend, Stairs, extent, lane_height }
import ./labels { StandingBadge }
import ./ladder { Ladder }

// `own` is what the reading adds, if the use is a reading.
pub view Tracer(use: Use, own: Uncertainty?) {
  // The day that the slider has been moved to. Nothing about it is saved.
  var tried: Int? = none

  live lanes = lanes_above(logbook.lab, [use.instrument])
  live axis = Axis.around(logbook.lab, @lanes, [use.day])
  live frame = Frame { axis: @axis, lanes: @lanes }
  live day = Date.from_day_number((@tried else use.day.day_number()).clamp(@axis.first, @axis.last))
  live assessment = logbook.audit.assess(Use { ..use, day: @day }, own else 0)
  live chain = @assessment.chain
  live standing = @assessment.standing
  live standings = @axis.standings(logbook.audit, use.instrument)

  <section class="plot is-{@standing.name}" aria-label="Timeline">
    <div>
      <Chart frame={@frame} focus={@chain} label="The chain that's written out below">
        (x, foot) = (@axis.x(@day), @frame.height() + lane_height / 2)
        for i, stretch in @standings key i {
          (left, width) = extent(@axis, stretch)
          <rect
            class="track is-{stretch.value.name}"
            x="{left}%"
            width="{width}%"
            y={foot - 4}
            height="8"
          />
        }
        <line class="stem" x1="{x}%" x2="{x}%" y1={@frame.y(use.instrument)} y2={foot}/>
        <Stairs frame={@frame} chain={@chain} has_dates={true}/>
      </Chart>
      <div class="scrubber" style.height="{lane_height}px">
        <div><b>{locale.date(@day)}</b><small>"Drag to try another day"</small></div>
        <input
          type="range"
          id="day-of-use"
          aria-label="Day of use"
          aria-valuetext="{locale.date(@day)}: {@standing.label}"
          min={@axis.first}
          max={@axis.last}
          value={Int(@day.day_number())}
          on.input={@tried = value}
        />
      </div>
    </div>
    if @day != use.day {
      <footer>
        <p class="what-if">
          <span>"If it were read on {locale.date(@day)}:"</span>
          <StandingBadge standing={@standing}/>
          if @assessment.budget is some(budget) {
            <b>"± {figures.rounded(budget.at_reading)}"</b>
          }
        </p>
        <button
          class="small"
          on.click={
            @tried = none
            Window.focus("day-of-use")
          }
        >
          "Back to {locale.date(use.day)}"
        </button>
      </footer>
    }
    <Legend has_focus={true}/>
    <SliderLegend/>
  </section>
  <Ladder assessment={@assessment} day={@day} own={own}/>
}

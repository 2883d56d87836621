// Picking the date, from a field or from a chart of the year's flicker.
import icons { Icon }
import locale
import ../rules/year
import ../rules/year_chart { Sample, days_per_sample, sample_count }
import ../state/editor

const chart_height = 24.0

live open_year: Int = editor.date.year
var samples = List<Sample>()

// A year is a lot to work out, so this waits until the layout is at rest, and pauses as it goes.
task survey {
  restart on @open_year, editor.location, editor.turbines, editor.houses

  await sleep(200ms)
  var found = List<Sample>()
  for index in 0..sample_count {
    found.push(
      year_chart.sample(
        editor.location,
        editor.turbines.values(),
        editor.houses.values(),
        @open_year,
        index,
      )
    )
    await sleep(1ms)
  }

  @samples = found
}

pub view Calendar() {
  <div class="calendar">
    <div class="day">
      <button class="icon ghost" aria-label="Previous day" on.click={step_date(-1)}>
        <Icon name={icons.chevron_left}/>
      </button>
      <input type="date" aria-label="Date" value={editor.date} on.change={editor.open_date(value)}/>
      <button class="icon ghost" aria-label="Next day" on.click={step_date(1)}>
        <Icon name={icons.chevron_right}/>
      </button>
    </div>
    <YearChart/>
    <span class="caption">"Flicker through the year"</span>
  </div>
}

pub fn step_date(days: Int) { editor.open_date(editor.date.plus_days(days) else return) }

// The chart is one unit wide for each day, and the browser's own slider lies unseen on top of it.
view YearChart() {
  live tallest = F64(max(@samples.map(it => it.shaded).max() else 1, 1))
  live planned = editor.farm.stops.keys().filter(date => date.year == @open_year)

  days = year.length(@open_year)

  <div class="year">
    <svg viewBox="0 0 {days} 28" preserveAspectRatio="none" aria-hidden="true">
      for index, sample in @samples key index {
        <Bar class="shaded" index={index} part={F64(sample.shaded) / @tallest}/>
        <Bar class="over" index={index} part={F64(sample.over) / @tallest}/>
      }
      <path class="base" d="M0 {chart_height}H{days}"/>
      for date in @planned key date.day_of_year() {
        <rect class="planned" x={date.day_of_year() - 2} y="25" width="3" height="3"/>
      }
      <rect class="open" x={editor.date.day_of_year() - 1} width="1.4" height={chart_height}/>
    </svg>
    <div class="months" aria-hidden="true">
      for i, letter in "J F M A M J J A S O N D".words().list() key i { <span>{letter}</span> }
    </div>
    <input
      type="range"
      class="unseen-slider"
      aria-label="Day of the year"
      data-tip="The year’s flicker if no turbine stops. Red is over the allowances, and a blue mark is a date that has stops."
      aria-valuetext={locale.date(editor.date)}
      min="1"
      max={days}
      value={editor.date.day_of_year()}
      on.input={editor.open_date(year.date_of_day(@open_year, value))}
    />
  </div>
}

view Bar(index: Int, part: F64, ...rect) {
  <rect
    x={index * days_per_sample}
    y={chart_height * (1.0 - part)}
    width={days_per_sample - 1}
    height={chart_height * part}
    ...
  />
}

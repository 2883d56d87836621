// Every date's stops as a spreadsheet, for whoever runs the turbines.
import csv
import time { Date }
import ./farm { Farm }
import ./outages
import ./track { minutes_in_day }
import ./wording { clock, utc_offset }

pub fn to_csv(farm: Farm) -> Text {
  var out = csv.Writer.for_people(',', columns: [:words])
  out.write_row([
    "Turbine", "Switch off", "Switch on", "Minutes", "Locked", "kWh given up", "Clock",
  ])
  rows = farm.turbines.keys().flat_map(id => outages.of_turbine(farm, id).map(it => (id, it)))
  for (id, outage) in rows.sorted_by(row => row.1.start) {
    (turbine, minutes) = (farm.turbines[id], outage.end - outage.start)
    energy = F64(turbine.model.power(farm.wind) * minutes) / 60.0
    out.write_row([
      turbine.name,
      moment(outage.start),
      moment(outage.end),
      "{minutes}",
      outage.locked.name,
      energy.to_fixed(1),
      utc_offset(farm.location.clock_offset),
    ])
  }

  // Without a byte-order mark, Excel misreads any letter that isn't ASCII.
  "\u{feff}{out.take_text()}"
}

const first_day = Date { year: 0, month: 1, day: 1 }.day_number()
const last_day = Date { year: 9999, month: 12, day: 31 }.day_number()

// A stop that begins or ends past midnight is written with the date that it's really on, if the
// calendar has that date.
fn moment(minute: Int) -> Text {
  day = minute.floor_div(minutes_in_day).clamp(first_day, last_day)
  "{Date.from_day_number(day)} {clock(minute - day * minutes_in_day)}"
}

// Every date's stops as a spreadsheet, for whoever runs the turbines.
import csv
import time { Date }
import ./farm { Farm }
import ./track { minutes_in_day }
import ./wording { clock }

pub fn to_csv(farm: Farm) -> Text {
  var out = csv.Writer.for_people(',')
  out.write_row(["Turbine", "Switch off", "Switch on", "Minutes", "Locked", "kWh given up"])
  for date in farm.stops.keys().sorted() {
    stops =
      farm.turbines.keys().flat_map(id => farm.track_on(date, id).clips.map(clip => (id, clip)))
    for (id, clip) in stops.sorted_by(stop => stop.1.start) {
      turbine = farm.turbines[id]
      energy = F64(turbine.model.power(farm.wind) * clip.minutes()) / 60.0
      locked = if clip.is_locked { "yes" } else { "no" }
      out.write_row([
        turbine.name,
        moment(date, clip.start),
        moment(date, clip.end),
        "{clip.minutes()}",
        locked,
        energy.to_fixed(1),
      ])
    }
  }

  out.take_text()
}

// A stop that begins or ends past midnight is written with the date that it's really on.
fn moment(date: Date, minute: Int) -> Text {
  "{date.plus_days(minute.floor_div(minutes_in_day)) else date} {clock(minute.floor_mod(minutes_in_day))}"
}

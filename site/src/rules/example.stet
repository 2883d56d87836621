// The farm that a first visit shows. It's made up, and stands on a moor in the north of England.
import time { Date }
import ./farm { Farm, House, Turbine }
import ./shadow { Point }
import ./sun { Location }
import ./track { Clip }

pub fn example_farm() -> Farm {
  var moor = Farm(
    Location { latitude: 54.6, longitude: -2.1, clock_offset: 0.0 },
    Date { year: 2027, month: 2, day: 10 },
    turbines: [
      Turbine { name: "T1", place: at(-420, -170) },
      Turbine { name: "T2", place: at(-60, -60), model: :large, run_down: 3 },
      Turbine { name: "T3", place: at(250, -230) },
      Turbine { name: "T4", place: at(520, -40) },
    ],
  )

  moor.houses[1] = House { name: "Heather Lea", place: at(-800, 130) }
  moor.houses[2] = House { name: "Old Forge", place: at(-560, 330), allowance: 20 }
  moor.houses[3] = House { name: "Curlew Farm", place: at(330, 330) }
  moor.houses[4] = House { name: "The Manse", place: at(560, 400), allowance: 15 }
  moor.houses[5] = House { name: "Beck Cottage", place: at(900, 230), allowance: 20 }

  // This stop has been promised to a neighbor, so the planner has locked it.
  moor.change_track(1, (edit track) => _ = track.add(Clip { start: 8 * 60 + 50, end: 9 * 60 + 10 }))
  moor.set_locked(1, 0, true)
  moor
}

fn at(east: Int, north: Int) -> Point { Point { east, north } }

// The planner's document: what stands where, what has been agreed, and each date's stops.
import json { Json }
import time { Date }
import ./flicker { Allowance, Kilowatts, RunDown }
import ./shadow { Point, Tower }
import ./sun { Location }
import ./track { Track }

pub table Model | label: Str | rated: Kilowatts | hub_height: Int | blade_length: Int {
  small         | "0.85 MW"  | 850              | 65              | 26
  medium        | "2 MW"     | 2000             | 80              | 45
  large         | "4.2 MW"   | 4200             | 112             | 68
}

// In meters a second. Outside this range the rotors wouldn't turn, so there'd be nothing to plan.
pub type Wind = Int where 4 <= it <= 25, "Enter a whole number, from 4 to 25."

// A typical power curve.
table percent_of_rated(wind: Wind) -> Int {
  4    => 4
  5    => 10
  6    => 18
  7    => 29
  8    => 44
  9    => 62
  10   => 80
  11   => 94
  else => 100
}

pub fn Model.power(self, wind: Wind) -> Kilowatts { @rated * percent_of_rated(wind) / 100 }

// One of these, standing in the middle of the plan.
pub fn Model.tower(self) -> Tower {
  Tower {
    place: Point { east: 0, north: 0 },
    hub_height: F64(@hub_height),
    blade_length: F64(@blade_length),
  }
}

pub type Name = Text where not it.is_blank(), "Enter a name."

pub data Turbine { name: Name, place: Point, model: Model = :medium, run_down: RunDown = 2 }
pub data House { name: Name, place: Point, allowance: Allowance = 30 }

pub fn Turbine.tower(self) -> Tower { Tower { ..@model.tower(), place: @place } }

// Something that stands on the plan, by its id.
pub type Piece = turbine(Int) | house(Int)

pub type Farm {
  pub location: Location,
  pub date: Date,
  pub wind: Wind = 9,
  pub readonly turbines: Map<Int, Turbine> = Map(),
  pub houses: Map<Int, House> = Map(),
  pub readonly stops: Map<Date, Map<Int, Track>> = Map(),  // By date, and then by the turbine's id.
}
  // Ids are used again, so stops that had no turbine would go to the next one that's added.
  claim every _, tracks in @stops {
    every id, _ in tracks { @turbines.has(id) }
  }

pub Farm is Json {
  is_saved = true
  version = 2

  // Version 1 could hold stops for a turbine that it lacked. They were never shown or exported.
  fn upgrade(take old: FarmV1) -> Farm {
    FarmV1 { location, date, wind, turbines, houses, stops } = take old
    var kept = stops
    for _, edit tracks in kept { tracks.retain((id, _) => turbines.has(id)) }
    kept.retain((_, tracks) => not tracks.is_empty())
    Farm { location, date, wind, turbines, houses, stops: kept }
  }
}

data FarmV1 {
  location: Location,
  date: Date,
  wind: Wind = 9,
  turbines: Map<Int, Turbine> = Map(),
  houses: Map<Int, House> = Map(),
  stops: Map<Date, Map<Int, Track>> = Map(),
}

pub FarmV1 is Json

// The turbines get ids from 1 up.
pub fn Farm.new(location: Location, date: Date, turbines: [Turbine] = []) -> Farm {
  var farm = Farm { location, date }
  for index, turbine in turbines { farm.turbines[index + 1] = turbine }
  farm
}

// A turbine's track on the date that's open.
pub fn Farm.track(self, turbine: Int) -> Track { @track_on(@date, turbine) }

pub fn Farm.track_on(self, date: Date, turbine: Int) -> Track {
  @stops.get(date)?.get(turbine) else Track()
}

pub fn Farm.set_track(edit self, turbine: Int, take track: Track) {
  if not @turbines.has(turbine) { return }
  @stops.get_or_insert(@date, Map())[turbine] = track
  @forget_empty_tracks()
}

pub fn Farm.change_track(edit self, turbine: Int, make_change: fn(edit Track)) {
  var track = @track(turbine)
  make_change(edit track)
  @set_track(turbine, track)
}

// A farm whose stops have all been removed is then equal to one that never had any.
fn Farm.forget_empty_tracks(edit self) {
  for _, edit tracks in @stops { tracks.retain((_, track) => not track.clips.is_empty()) }
  @stops.retain((_, tracks) => not tracks.is_empty())
}

pub fn Farm.add_turbine(edit self, place: Point) -> Piece {
  // It takes no other turbine's place, and has no stops on any date.
  claim result is :turbine(added)
    and not (old @turbines).has(added)
    and every date: Date { @track_on(date, added).clips.is_empty() }

  id = free_id(@turbines.keys())
  @turbines[id] = Turbine { name: free_name("T", @turbines.values().map(it => "{it.name}")), place }
  :turbine(id)
}

pub fn Farm.change_turbine(edit self, id: Int, make_change: fn(edit Turbine)) {
  make_change(edit @turbines[id])
}

pub fn Farm.add_house(edit self, place: Point) -> Piece {
  id = free_id(@houses.keys())
  @houses[id] = House { name: free_name("House ", @houses.values().map(it => "{it.name}")), place }
  :house(id)
}

fn free_id(taken: [Int]) -> Int {
  var id = 1
  while taken.has(id) { id += 1 }
  id
}

fn free_name(stem: Str, taken: [Text]) -> Name {
  var number = taken.size + 1
  while taken.has("{stem}{number}") { number += 1 }
  "{stem}{number}"
}

pub fn Farm.place_of(self, piece: Piece) -> Point? {
  match piece {
    :turbine(id) => @turbines.get(id)?.place
    :house(id) => @houses.get(id)?.place
  }
}

pub fn Farm.places(self) -> List<Point> {
  @turbines.values().map(it => it.place) + @houses.values().map(it => it.place)
}

pub fn Farm.move(edit self, piece: Piece, place: Point) {
  match piece {
    :turbine(id) => @turbines[id].place = place
    :house(id) => @houses[id].place = place
  }
}

// A turbine's stops go with it, on every date.
pub fn Farm.remove(edit self, piece: Piece) {
  match piece {
    :house(id) => @houses.retain((other, _) => other != id)
    :turbine(id) => {
      for _, edit tracks in @stops { tracks.retain((other, _) => other != id) }
      @turbines.retain((other, _) => other != id)
      @forget_empty_tracks()
    }
  }
}

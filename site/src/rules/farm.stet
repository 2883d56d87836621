// The planner's document: what stands where, what has been agreed, and each date's stops.
import json { Json }
import time { Date }
import ./flicker { Allowance, Kilowatts, RunDown }
import ./names
import ./shadow { Point, Tower }
import ./stops { Stops, clips_on, keeps_locks, put_track, tidy }
import ./sun { Location }
import ./track { Clip, Track }

pub table Model | label: Str | rated: Kilowatts | hub_height: Int | blade_length: Int {
  small         | "0.85 MW"  | 850              | 65              | 26
  medium        | "2 MW"     | 2000             | 80              | 45
  large         | "4.2 MW"   | 4200             | 112             | 68
}

// In meters a second. Outside this range the rotors wouldn't turn, so there'd be nothing to plan.
pub type Wind = Int where 4 <= it <= 25, "Enter a whole number, from 4 to 25."

// A typical power curve.
table percent_of_rated(wind: Wind) -> Int {
  4    => 4
  5    => 10
  6    => 18
  7    => 29
  8    => 44
  9    => 62
  10   => 80
  11   => 94
  else => 100
}

pub fn Model.power(self, wind: Wind) -> Kilowatts { @rated * percent_of_rated(wind) / 100 }

// One of these, standing in the middle of the plan.
pub fn Model.tower(self) -> Tower {
  Tower {
    place: Point { east: 0, north: 0 },
    hub_height: F64(@hub_height),
    blade_length: F64(@blade_length),
  }
}

pub type Name = Text where not it.is_blank(), "Enter a name."

// A leap year has this many hours.
pub type Hours = Int where 0 <= it <= 8784, "Enter whole hours, from 0 to 8784, or leave it blank."

pub data Turbine { name: Name, place: Point, model: Model = :medium, run_down: RunDown = 2 }

// `allowance` holds for each date, and `yearly_hours` for each calendar year.
pub data House { name: Name, place: Point, allowance: Allowance = 30, yearly_hours: Hours? = none }

pub fn Turbine.tower(self) -> Tower { Tower { ..@model.tower(), place: @place } }

// Something that stands on the plan, by its id.
pub type Piece = turbine(Int) | house(Int)

pub type Farm {
  pub location: Location,
  pub date: Date,
  pub wind: Wind = 9,
  pub readonly turbines: Map<Int, Turbine> = Map(),
  pub houses: Map<Int, House> = Map(),
  pub readonly stops: Stops = Map(),
}
  // Ids are used again, so stops that had no turbine would go to the next one that's added.
  claim every _, tracks in @stops {
    every id, _ in tracks { @turbines.has(id) }
  }
  // No two turbines have the same name.
  claim every id, turbine in @turbines {
    every other_id, other in @turbines {
      id == other_id or not names.are_same(turbine.name, other.name)
    }
  }
  // A locked stop stays as it is until it's unlocked, or its turbine is removed.
  claim every method except [set_locked, remove] { keeps_locks(old @stops, @stops) }

// Earlier pages let turbines share a name. Those are told apart as a farm is read, so the format
// stays one that such a page can open.
pub Farm is StandIn {
  fn stand_in(self) -> SavedFarm {
    SavedFarm {
      location: @location,
      date: @date,
      wind: @wind,
      turbines: @turbines,
      houses: @houses,
      stops: @stops,
    }
  }

  fn from_stand_in(take saved: SavedFarm) -> Farm? {
    SavedFarm { location, date, wind, turbines: alike, houses, stops } = take saved
    var turbines = alike
    names.tell_apart(edit turbines)
    Farm { location, date, wind, turbines, houses, stops }
  }
}

pub Farm is Json { is_saved = true }

pub type SavedFarm {
  location: Location,
  date: Date,
  wind: Wind = 9,
  turbines: Map<Int, Turbine> = Map(),
  houses: Map<Int, House> = Map(),
  stops: Stops = Map(),
}
  claim every _, tracks in @stops {
    every id, _ in tracks { @turbines.has(id) }
  }

pub SavedFarm is Json {
  version = 2

  // Version 1 could hold stops for a turbine that it lacked. They were never shown or exported.
  fn upgrade(take old: FarmV1) -> SavedFarm {
    FarmV1 { location, date, wind, turbines, houses, stops: all } = take old
    var kept = all
    tidy(edit kept, turbines.keys())
    SavedFarm { location, date, wind, turbines, houses, stops: kept }
  }
}

data FarmV1 {
  location: Location,
  date: Date,
  wind: Wind = 9,
  turbines: Map<Int, Turbine> = Map(),
  houses: Map<Int, House> = Map(),
  stops: Map<Date, Map<Int, Track>> = Map(),
}

pub FarmV1 is Json

// The turbines get ids from 1 up.
pub fn Farm.new(location: Location, date: Date, turbines: [Turbine] = []) -> Farm {
  var by_id = Map<Int, Turbine>()
  for index, turbine in turbines { by_id[index + 1] = turbine }
  names.tell_apart(edit by_id)
  Farm { location, date, turbines: by_id }
}

// The site, the open date, the turbines and the houses are the same.
pub spec fn only_stops_differ(before: Farm, after: Farm) -> Bool {
  identical(after.location, before.location)
    and after.date == before.date
    and after.wind == before.wind
    and identical(after.turbines, before.turbines)
    and identical(after.houses, before.houses)
}

pub spec fn have_same_stops_on(before: Farm, after: Farm, date: Date) -> Bool {
  every id: Int {
    clips_on(after.stops, date, id) == clips_on(before.stops, date, id)
  }
}

pub spec fn only_open_stops_differ(before: Farm, after: Farm) -> Bool {
  only_stops_differ(before, after) and every date: Date {
    date == before.date or have_same_stops_on(before, after, date)
  }
}

pub spec fn only_track_differs(before: Farm, after: Farm, turbine: Int) -> Bool {
  only_open_stops_differ(before, after) and every id: Int {
    id == turbine
      or clips_on(after.stops, before.date, id) == clips_on(before.stops, before.date, id)
  }
}

// The same farm, with this date open.
pub fn Farm.on(self, date: Date) -> Farm { Farm { ..self, date } }

// A turbine's track on the date that's open.
pub fn Farm.track(self, turbine: Int) -> Track { @track_on(@date, turbine) }

pub fn Farm.track_on(self, date: Date, turbine: Int) -> Track {
  claim result.clips == clips_on(@stops, date, turbine)

  @stops.get(date)?.get(turbine) else Track()
}

// Returns false if there's no such turbine, or if the track's locked clips aren't those that it
// has.
pub fn Farm.set_track(edit self, turbine: Int, take track: Track) -> ignorable Bool {
  claim result
    == (@turbines.has(turbine)
      and (old track).clips.filter(clip => clip.is_locked)
        == clips_on(old @stops, @date, turbine).filter(clip => clip.is_locked))
  claim if result {
    clips_on(@stops, @date, turbine) == (old track).clips
  } else {
    identical(self, old self)
  }

  claim only_track_differs(old self, self, turbine)

  if not @turbines.has(turbine) { return false }
  if track.locked_clips() != @track(turbine).locked_clips() { return false }
  put_track(edit @stops, @date, turbine, track)
  tidy(edit @stops, @turbines.keys())
  true
}

// Gives every turbine a new track on one date. They're in the order of the farm's turbines.
pub fn Farm.set_tracks(edit self, date: Date, tracks: [Track]) {
  proved require tracks.size == @turbines.size and every i, track in tracks {
    track.clips.filter(clip => clip.is_locked)
      == clips_on(@stops, date, @turbines.key_at(i)).filter(clip => clip.is_locked)
  }

  claim only_stops_differ(old self, self)
  claim every i, track in tracks { clips_on(@stops, date, @turbines.key_at(i)) == track.clips }
  claim every other: Date { other == date or have_same_stops_on(old self, self, other) }

  for index, id in @turbines.keys() { put_track(edit @stops, date, id, tracks[index]) }
  tidy(edit @stops, @turbines.keys())
}

// This can't lock or unlock a clip, or touch one that's locked.
pub fn Farm.change_track(edit self, turbine: Int, make_change: fn(edit Track)) {
  claim only_track_differs(old self, self, turbine)

  var track = @track(turbine)
  make_change(edit track)
  @set_track(turbine, track)
}

pub fn Farm.set_locked(edit self, turbine: Int, index: Size, is_locked: Bool) {
  claim only_track_differs(old self, self, turbine)
  claim clips_on(@stops, @date, turbine).size == clips_on(old @stops, @date, turbine).size
  claim every i, clip in clips_on(old @stops, @date, turbine) {
    clips_on(@stops, @date, turbine)[i]
      == if i == index { Clip { ..clip, is_locked } } else { clip }
  }

  var track = @track(turbine)
  track.set_locked(index, is_locked)
  put_track(edit @stops, @date, turbine, track)
  tidy(edit @stops, @turbines.keys())
}

// Removes the unlocked stops of the date that's open.
pub fn Farm.clear_unlocked(edit self) {
  claim only_open_stops_differ(old self, self)
  claim every id: Int {
    clips_on(@stops, @date, id) == clips_on(old @stops, @date, id).filter(clip => clip.is_locked)
  }

  for id in @turbines.keys() { @set_track(id, @track(id).without_unlocked()) }
}

// The date on which to see how this farm differs from another. That's the open one, unless they
// have the same turbines, and only other dates' stops differ.
pub fn Farm.date_that_differs(self, other: Farm) -> Date {
  if @turbines != other.turbines { return @date }
  dates = [@date] + @stops.keys() + other.stops.keys()
  dates.first_where(date => @stops.get(date) != other.stops.get(date)) else @date
}

pub fn Farm.add_turbine(edit self, place: Point) -> Piece {
  // It takes no other turbine's place, and has no stops on any date.
  claim result is :turbine(added)
    and not (old @turbines).has(added)
    and every date: Date { @track_on(date, added).clips.is_empty() }

  id = free_id(@turbines.keys())
  name = free_name("T", @turbines.size, it => names.is_taken(@turbines, it))
  @turbines[id] = Turbine { name, place }
  :turbine(id)
}

// Returns false, and changes nothing, if that would give it another turbine's name.
pub fn Farm.change_turbine(edit self, id: Int, make_change: fn(edit Turbine)) -> Bool {
  var changed = copy @turbines[id]
  make_change(edit changed)
  @set_turbine(id, changed)
}

fn Farm.set_turbine(edit self, id: Int, turbine: Turbine) -> Bool {
  require @turbines.has(id)
  claim result == every other_id, other in old @turbines {
    other_id == id or not names.are_same(other.name, turbine.name)
  }

  claim if result { @turbines[id] == turbine } else { identical(self, old self) }

  if names.is_taken(@turbines, turbine.name, apart_from: id) { return false }
  @turbines[id] = turbine
  true
}

pub fn Farm.add_house(edit self, place: Point) -> Piece {
  id = free_id(@houses.keys())
  name = free_name("House ", @houses.size, it => @houses.any((_, house) => house.name == it))
  @houses[id] = House { name, place }
  :house(id)
}

fn free_id(taken: [Int]) -> Int {
  var id = 1
  while taken.has(id) { id += 1 }
  id
}

fn free_name(stem: Str, count: Size, is_taken: pure fn(Str) -> Bool) -> Name {
  var number = count + 1
  while is_taken("{stem}{number}") { number += 1 }
  "{stem}{number}"
}

pub fn Farm.place_of(self, piece: Piece) -> Point? {
  match piece {
    :turbine(id) => @turbines.get(id)?.place
    :house(id) => @houses.get(id)?.place
  }
}

pub fn Farm.places(self) -> List<Point> {
  @turbines.values().map(it => it.place) + @houses.values().map(it => it.place)
}

pub fn Farm.move(edit self, piece: Piece, place: Point) {
  match piece {
    :turbine(id) => @turbines[id].place = place
    :house(id) => @houses[id].place = place
  }
}

// A turbine's stops go with it, on every date.
pub fn Farm.remove(edit self, piece: Piece) {
  claim every date: Date {
    every id: Int {
      clips_on(@stops, date, id)
        == if piece == :turbine(id) { [] } else { clips_on(old @stops, date, id) }
    }
  }

  match piece {
    :house(id) => @houses.retain((other, _) => other != id)
    :turbine(id) => {
      @turbines.retain((other, _) => other != id)
      tidy(edit @stops, @turbines.keys())
    }
  }
}

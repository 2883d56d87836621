// Turns a farm into the rotors and homes that the rules of flicker.stet work on. Both lists are in
// the farm's order.
import ./farm { Farm, House, Turbine }
import ./flicker { Home, Pass, Rotor }
import ./proposal
import ./shadow { light_of }
import ./sun { Sun }

pub fn rotors_of(farm: Farm) -> List<Rotor> {
  farm.turbines.map((id, turbine) => Rotor {
    power: turbine.model.power(farm.wind),
    run_down: turbine.run_down,
    track: farm.track(id),
  })
}

pub fn homes_of(turbines: [Turbine], houses: [House], suns: [Sun]) -> List<Home> {
  lights = suns.map(light_of)
  houses.map(house => {
    var passes = List<Pass>()
    for rotor, turbine in turbines {
      for (start, end) in turbine.tower().crossings(house.place, lights) {
        passes.push(Pass { rotor, start, end })
      }
    }

    Home { allowance: house.allowance, passes }
  })
}

pub fn homes_on_open_date(farm: Farm) -> List<Home> {
  homes_of(farm.turbines.values(), farm.houses.values(), sun.path(farm.location, farm.date))
}

// Replaces the unlocked stops of the date that's open.
pub fn propose_stops(edit farm: Farm) {
  proposed = proposal.propose(homes_on_open_date(farm), rotors_of(farm))
  for index, id in farm.turbines.keys() { farm.set_track(id, proposed[index].track) }
}

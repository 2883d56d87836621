// The farms that the scripts here and in slow/ share, in the form that the page saves.

// The example's site on 2027-12-01, with 4.2 MW turbines and homes at these places.
export function farmOf(example, turbines, houses, { run_down = 2, allowance = 30 } = {}) {
  return {
    ...example,
    date: "2027-12-01",
    turbines: turbines.map((place, i) => [i + 1, { name: `T${i + 1}`, place, model: "large", run_down }]),
    houses: houses.map((place, i) => [i + 1, { name: `House ${i + 1}`, place, allowance }]),
    stops: {},
  }
}

export const listOf = (count, make) => Array.from({ length: count }, (_, i) => make(i))

export function withHours(farm, yearly_hours) {
  return { ...farm, houses: farm.houses.map(([id, house]) => [id, { ...house, yearly_hours }]) }
}

// Forty homes in eight columns, from `north` on, and turbines at these places.
export function villageUnder(example, turbines, north) {
  return farmOf(example, turbines, listOf(40, i => ({ east: i % 8 * 30, north: north + Math.floor(i / 8) * 40 })))
}

// The same, with rows of five turbines to the south of the homes.
export function village(example, { rows, spacing, north }) {
  const turbines = listOf(rows * 5, i => ({ east: (i % 5 - 2) * spacing, north: Math.floor(i / 5) * -spacing }))
  return villageUnder(example, turbines, north)
}

import random
import ./geometry { Extent, Rectangle, max_length }
import ./halls { Model, random_hall }
import ./heatmap
import ./plan_text
import ./racks

fn live(x: Int, y: Int) -> Probe { Probe { ..dead(x, y), state: :live(20.0) } }

fn dead(x: Int, y: Int) -> Probe {
  Probe { name: "p", position: Point { x, y }, square: Point { x, y }, state: :dead(none) }
}

test "the nearest goes by a straight line, and not by the sum or the larger of X and Y" {
  expect find_stand_in(dead(0, 0), [live(3000, 0), live(2000, 2000)], []) == 1
  expect find_stand_in(dead(0, 0), [live(2000, 2000), live(2500, 0)], []) == 1
}

test "of equally near probes, the first stands in" {
  (a, b) = each((live(5, 0), live(3, 4)), (live(3, 4), live(5, 0)))
  expect find_stand_in(dead(0, 0), [live(6, 0), a, b], []) == 1
}

test "distances go by positions, and not by the squares that probes touch" {
  on_face = Probe { ..live(10, 20), square: Point { x: 10, y: 19 } }
  expect find_stand_in(dead(10, 10), [live(10, 0), on_face], []) == 0
}

test "distances are exact on the largest floor" {
  far = max_length
  expect find_stand_in(dead(0, 0), [live(far, 1), live(far, 0)], []) == 1
  expect find_stand_in(dead(0, 0), [live(far, far), live(far, far - 1)], []) == 1
}

test "a dead probe never stands in" {
  expect find_stand_in(dead(0, 0), [dead(0, 0), dead(1, 0), live(9, 0)], []) == 2
  expect find_stand_in(dead(0, 0), [dead(0, 0), dead(1, 0)], []) is none
}

test "a probe in an aisle looks only there, and one in no aisle looks everywhere" {
  aisles = [Zone { name: "cold", area: Rectangle { x: 0, y: 0, width: 10, depth: 2 } }]
  expect find_stand_in(dead(9, 1), [live(10, 1), live(0, 0)], aisles) == 1
  expect find_stand_in(dead(9, 1), [live(10, 1)], aisles) is none
  expect find_stand_in(dead(10, 1), [live(20, 1), live(9, 1)], aisles) == 1
}

fn with_dead_probes(edit rng: random.Rng, take model: Model) -> Model {
  for edit probe in model.probes { probe.is_dead = rng.below(4) == 0 }
  model
}

// Returns how many dead probes took a reading, or none if the plan was refused.
fn check_against(model: Model, size: Extent) -> Int? {
  if model.probes.all(probe => probe.is_dead) {
    expect plan_text.parse(model.text()) fails :all_dead
    return none
  }

  if model.aisles.any(aisle => model.probes_in(aisle).all(probe => probe.is_dead)) {
    expect plan_text.parse(model.text()) fails :dead_aisle(_)
    return none
  }

  plan = plan_text.parse(model.text())
  var written_in = model
  for index, probe in model.probes {
    stand_in = if probe.is_dead { model.stand_in_for(probe) } else { none }
    named = if plan.probes[index].state is :dead(found) { found?.name } else { none }
    expect named == stand_in.map(number => "p{number}")
    written_in.probes[index].reading = model.probes[stand_in else index].reading
    written_in.probes[index].is_dead = false
  }

  // It's just as if someone had written those readings into the plan.
  plain = plan_text.parse(written_in.text())
  grid = heatmap.fill(plan, size)
  expect grid == heatmap.fill(plain, size)
  expect racks.survey(plan, grid, 27.2) == racks.survey(plain, grid, 27.2)
  model.probes.count(probe => probe.is_dead)
}

test "matches a plain model on crowded halls" {
  var rng = random.new(1), replaced = 0, refused = 0
  for _ in 0..1000 {
    size = Extent(rng.between(1, 4))
    hall = random_hall(edit rng, size)
    if hall.probes.is_empty() { continue }

    match check_against(with_dead_probes(edit rng, hall), size) {
      some(count) => replaced += count
      none => refused += 1
    }
  }

  // The halls do have both outcomes.
  expect replaced > 300 and refused > 100
}

import random
import ./halls { random_hall }
import ./plan_text

test "the stray probes match a plain model on crowded halls" {
  var rng = random.new(2), count = 0
  for _ in 0..1000 {
    model = random_hall(edit rng, 1)
    if model.probes.is_empty() { continue }

    plan = plan_text.parse(model.text())
    strays = stray_probes(plan).map(index => plan.probes[index].position)
    expected = model.probes.filter(probe => model.is_stray(probe))
    expect strays == expected.map(probe => Point { x: probe.x, y: probe.y })
    count += strays.size
  }

  // The halls do have some.
  expect count > 100
}

// What `fill --racks` says of misplaced probes, and the order of its warnings.
import random
import server/scenarios { CommandResult }
import ../geometry { Meters }
import ../halls { Model, random_hall }
import ../main {
  alarm_heading, dead, example_hall, lost, rack_heading, run_fill, stray, unchecked, with_tool,
}

// Below every reading, each rack that has an inlet cell is listed.
fn list_every_rack(model: Model, size: Int) -> CommandResult {
  listed = run_fill(model.text(), "--cell {Meters.units(size)} --threshold=-1 --racks")
  expect listed.exit_code == 0
  listed
}

test "--racks names a probe at a row's end, and a plain fill doesn't" with scenarios {
  with_tool(() => {
    hall = "{example_hall}probe row-end 3 2.4 35\n"
    expect run_fill(hall, "--cell 0.3 --threshold=27 --racks") == CommandResult {
      stdout: rack_heading + "A4,cold1,9,4,2.850,1.350,28.406\n",
      stderr: stray("row-end"),
    }

    expect run_fill(hall, "--cell 0.3 --threshold=35") == CommandResult { stdout: alarm_heading }
  })
}

test "a probe isn't named if it's in the next aisle, or just past the edge" with scenarios {
  with_tool(() => {
    aisles = "aisle west 0 0 2 2\naisle east 2 0 2 2\n"
    probes = "probe a 0 0 20\nprobe between 2 1 20\nprobe past 4.001 1 35\n"
    expect run_fill("floor 5 3\n{aisles}{probes}", "--cell 1 --threshold=27 --racks")
      == CommandResult { stdout: rack_heading }
  })
}

test "--racks warns of a probe that takes an aisle's cell, and a plain fill doesn't"
    with scenarios {
  with_tool(() => {
    row_a = rack_heading + "A4,cold1,7,3,2.625,1.225,28.406\nA3,cold1,6,3,2.275,1.225,27.156\n"
    expect run_fill(example_hall, "--cell 0.35 --threshold=24.2 --racks")
      == CommandResult { stdout: row_a + "B4,cold1,8,6,2.975,2.275,24.281\n" }

    hall = "{example_hall}probe door 3.05 2.3 35\n"
    expect run_fill(hall, "--cell 0.35 --threshold=24.2 --racks")
      == CommandResult { stdout: row_a, stderr: lost("door", "cold1") }
    expect run_fill(hall, "--cell 0.35 --threshold=35") == CommandResult { stdout: alarm_heading }
  })
}

test "a probe in one aisle can take a cell from the next" with scenarios {
  hall = """
    floor 4 2
    aisle west 0 0 1.7 1
    aisle east 1.7 0 2.3 1
    rack W 0 1 1.6 1
    rack E 2 1 2 1
    probe a 0.5 0.5 20
    probe border 1.8 0.5 30
    probe c 3.5 0.5 30

    """

  with_tool(() => {
    expect run_fill(hall, "--cell 1 --threshold=27 --racks") == CommandResult {
      stdout: rack_heading + "E,east,2,0,2.500,0.500,30.000\n",
      stderr: lost("border", "west"),
    }
  })
}

test "the warnings of lost cells match a plain model on crowded halls" with scenarios {
  with_tool(() => {
    var rng = random.new(4), count = 0
    for _ in 0..300 {
      size = rng.between(1, 4)
      model = random_hall(edit rng, size)
      if model.aisles.is_empty() { continue }

      lines = list_every_rack(model, size).stderr.lines().map(line => "{line}\n")
      expected = model.lost_cells(size).map(((probe, aisle)) => lost("p{probe}", "a{aisle}"))
      expect lines.filter(line => line.contains("may be missed")) == expected
      count += expected.size
    }

    // The halls do have some.
    expect count > 20
  })
}

test "a probe in no aisle changes the rack list only if it's warned of" with scenarios {
  with_tool(() => {
    var rng = random.new(3), harmless = 0
    for _ in 0..300 {
      size = rng.between(2, 4)
      model = random_hall(edit rng, size)
      if model.aisles.is_empty() { continue }

      listed = list_every_rack(model, size)
      var without = Model { ..model, probes: [] }
      for index, probe in model.probes {
        is_in_aisle = model.aisles.any(aisle => model.probes_in(aisle).has(probe))
        is_warned_of = listed.stderr.contains("probe p{index} isn't in aisle")
        if is_in_aisle or is_warned_of { without.probes.push(probe) }
      }

      expect list_every_rack(without, size).stdout == listed.stdout
      harmless += model.probes.size - without.probes.size
    }

    // The halls do have probes to leave out.
    expect harmless > 300
  })
}

test "dead probes, stray probes and unchecked racks are each named in the plan's order"
    with scenarios {
  hall = """
    floor 5 3
    rack spare 4 2 1 1
    aisle cold 0 0 3 1
    probe z-stray 3 0.5 35
    probe y-both 3 1 dead
    probe x-quiet 2.9 0.5 dead
    probe live 0.5 0.5 20

    """

  with_tool(() => {
    expect run_fill(hall, "--cell 1 --threshold=27 --racks") == CommandResult {
      stdout: rack_heading,
      stderr: dead("y-both", "z-stray")
        + dead("x-quiet", "live")
        + stray("z-stray")
        + stray("y-both")
        + unchecked("spare at 4.000 2.000"),
    }
  })
}

test "lost cells come after stray probes and before unchecked racks, in the plan's order"
    with scenarios {
  hall = """
    floor 5 3
    rack spare 4 2 1 1
    aisle cold 0 0 2.7 3
    blocked pillar 2.4 1.4 0.2 0.2
    probe z-lost 2.9 2.5 35
    probe by-pillar 2.9 1.5 35
    probe y-all 2.7 0.5 dead
    probe live 0.5 0.5 20

    """

  with_tool(() => {
    expect run_fill(hall, "--cell 1 --threshold=27 --racks") == CommandResult {
      stdout: rack_heading,
      stderr: dead("y-all", "by-pillar")
        + stray("y-all")
        + lost("z-lost", "cold")
        + lost("y-all", "cold")
        + unchecked("spare at 4.000 2.000"),
    }
  })
}

// These tests run the real main on a simulated machine.
import random
import server/scenarios {
  CommandResult, check_all_or_nothing, check_concurrent, read_file, read_file_bytes, run_command,
  write_file,
}
import ./halls { Model, random_hall }

// Three open cells, and a rack at the end.
const morning = "floor 4 1\nrack A01 3 0 1 1\nprobe a 0.5 0.5 20\nprobe b 2.5 0.5 30\n"
const evening = "floor 4 1\nrack A01 3 0 1 1\nprobe a 0.5 0.5 19\nprobe b 2.5 0.5 32.5\n"

const example_hall: Str = embed "../examples/morning.plan"

const alarm_heading = "column,row,x,y,temperature\n"

fn with_tool(scene: fn()) {
  scenarios.run(main, autostart: false, files: [("morning", morning), ("evening", evening)], scene)
}

// Runs `fill` on a plan's text. If that lists the racks, it also checks that the grid is the one
// that's saved without --racks.
fn run_fill(plan: Str, options: Str, out: Str = "grid") -> CommandResult {
  write_file("hall", plan)
  outcome = run_command("fill hall {options} --out {out}")
  if outcome.exit_code == 0 and options.contains("--racks") {
    expect run_command("fill hall {options.replace("--racks", "")} --out plain").exit_code == 0
    expect read_file_bytes(out) == read_file_bytes("plain")
  }

  outcome
}

// The plan has to be refused with this message, and the last grid has to be left alone.
fn expect_refusal(plan: Str, message: Str, options: Str = "--cell 1 --threshold=27") {
  write_file("grid", "the last grid")
  expect run_fill(plan, options) == failure(1, message)
  expect read_file("grid") == "the last grid"
}

fn failure(exit_code: u8, message: Str) -> CommandResult {
  CommandResult { exit_code, stderr: "heatmap: {message}\n" }
}

test "fill writes the grid, and lists the cells above the threshold" with scenarios {
  with_tool(() => {
    expect run_fill(morning, "-c 1 -t 24") == CommandResult {
      stdout: "column,row,x,y,temperature\n1,0,1.500,0.500,25.000\n2,0,2.500,0.500,30.000\n",
    }

    header: List<u8> = ['R', 'I', 'H', '1', 4, 0, 0, 0, 1, 0, 0, 0, 0xe8, 3, 0, 0]
    expect read_file_bytes("grid") == header + [0x00, 0x4d, 0x40, 0x4e, 0x80, 0x4f, 0x00, 0x7e]
  })
}

test "with no alarms, the list has only its heading" with scenarios {
  with_tool(() => {
    expect run_fill(morning, "-c 1 -t 30") == CommandResult { stdout: alarm_heading }
  })
}

test "a threshold that would silence every alarm is refused" with scenarios {
  with_tool(() => {
    for threshold in ["nan", "inf", "1e999", "hot"] {
      expect run_fill(morning, "-c 1 -t {threshold}").exit_code == 2
    }
  })
}

test "a refused plan leaves the last grid alone" with scenarios {
  with_tool(() => {
    expect_refusal(
      "floor 4 1\nprobe a 1 1 warm\n",
      "line 2: a reading has to be a number from -65504 to 65504, or dead in lower case",
    )
    expect_refusal(morning, "probes a and b are both in the cell at column 0, row 0", "-c 3 -t 27")
    expect_refusal("floor 4 1\n", "the plan has no probes")
    vast = "floor 2000000 2000000\nprobe a 0 0 20\n"
    expect_refusal(vast, too_many_cells("4000000000000000000"), "-c 0.001 -t 27")
  })
}

test "the grid never replaces the plan" with scenarios {
  with_tool(() => {
    expect run_command("fill morning -c 1 -t 27 -o ./morning")
      == failure(1, "the grid would replace the plan")
    expect read_file("morning") == morning
  })
}

test "a wrong command line or a missing file exits with 2" with scenarios {
  with_tool(() => {
    expect run_command("fill x -c 1 -t 27 -o grid") == failure(2, "\"x\": no such file or folder")
    for size in ["0", "-1", "0.0005", "wide"] {
      expect run_fill(morning, "-c {size} -t 27").exit_code == 2
    }

    expect read_file_bytes("grid") is none
  })
}

test "whatever fails, the grid file is the old one or the new one" with scenarios {
  with_tool(() => {
    expect run_fill(morning, "-c 1 -t 27").exit_code == 0
    check_all_or_nothing("fill evening -c 0.5 -t 27 -o grid")
  })
}

test "two runs that write one grid act as if one ran after the other" with scenarios {
  with_tool(
    () => check_concurrent("fill morning -c 1 -t 27 -o grid", "fill evening -c 0.5 -t 27 -o grid")
  )
}

const warming_heading = "column,row,x,y,before,after,rise\n"

fn make_grid(plan: Str, cell_size: Str, name: Str) {
  expect run_fill(plan, "-c {cell_size} -t 27", out: name).exit_code == 0
}

test "compare lists the cells that warmed" with scenarios {
  with_tool(() => {
    make_grid(morning, "1", "a")
    make_grid(evening, "1", "b")
    middle = "1,0,1.500,0.500,25.000,25.750,0.750\n"
    end = "2,0,2.500,0.500,30.000,32.500,2.500\n"
    expect run_command("compare a b") == CommandResult { stdout: warming_heading + middle + end }
    expect run_command("compare a b --rise 1") == CommandResult { stdout: warming_heading + end }
    expect run_command("compare a a") == CommandResult { stdout: warming_heading }
    expect run_command("compare a b --rise -1").exit_code == 2
  })
}

test "compare says when a rack has come or gone" with scenarios {
  with_tool(() => {
    make_grid(morning, "1", "a")
    make_grid(morning.replace("rack", "# rack"), "1", "b")
    expect run_command("compare a b") == CommandResult {
      stdout: warming_heading,
      stderr: "heatmap: cells left out as only one grid blocks them: 1\n",
    }
  })
}

test "compare refuses grids that don't match, and other files" with scenarios {
  with_tool(() => {
    make_grid(morning, "1", "a")
    make_grid(morning, "0.5", "fine")
    expect run_command("compare a fine")
      == failure(1, "the grids don't match: 4 by 1 cells of 1.000 m, and 8 by 2 cells of 0.500 m")
    expect run_command("compare morning a")
      == failure(1, "can't use the first grid: it isn't a grid file")
    expect run_command("compare a x") == failure(2, "\"x\": no such file or folder")
  })
}

test "compare refuses grids with as many cells, but in other places" with scenarios {
  with_tool(() => {
    make_grid(morning, "1", "a")
    make_grid("floor 8 2\nprobe a 1 1 40\n", "2", "coarse")
    expect run_command("compare a coarse")
      == failure(1, "the grids don't match: 4 by 1 cells of 1.000 m, and 4 by 1 cells of 2.000 m")
    make_grid("floor 1 4\nprobe a 1 1 40\n", "1", "tall")
    expect run_command("compare a tall")
      == failure(1, "the grids don't match: 4 by 1 cells of 1.000 m, and 1 by 4 cells of 1.000 m")
  })
}

test "a rise that would hide every cell is refused" with scenarios {
  with_tool(() => {
    make_grid(morning, "1", "a")
    for rise in ["nan", "inf", "1e999"] {
      expect run_command("compare a a --rise {rise}").exit_code == 2
    }
  })
}

test "compare refuses a grid that was cut short, and lists nothing" with scenarios {
  with_tool(() => {
    make_grid(morning, "1", "a")
    make_grid(evening, "1", "b")
    whole = read_file_bytes("b") else panic("it was just written")
    write_file("b", whole[..whole.size - 2])
    expect run_command("compare a b") == failure(
      1,
      "can't use the second grid: its header doesn't match the number of cells that follow",
    )
  })
}

test "a plan that's cut short in a reading or a comment is refused" with scenarios {
  with_tool(() => {
    message = "the plan seems to be cut short; if it's whole, add a line end after its last line"
    for last_line in ["probe b 2.5 0.5 3", "# the next ais"] {
      expect_refusal("floor 3 1\nprobe a 0.5 0.5 20\n{last_line}", message)
    }
  })
}

test "a reading that equals the threshold raises no alarm" with scenarios {
  with_tool(() => {
    hall = "floor 3 1\nprobe a 0.5 0.5 80.6\nprobe b 2.5 0.5 80.6\n"
    expect run_fill(hall, "--cell 1 --threshold=80.6") == CommandResult { stdout: alarm_heading }
  })
}

test "a higher reading is listed unless it rounds to the same value as the threshold"
    with scenarios {
  with_tool(() => {
    probes = "probe a 0.5 0.5 27.2\nprobe b 1.5 0.5 27.21\nprobe c 2.5 0.5 27.22\n"
    hall = "floor 3 1\n{probes}"
    expect run_fill(hall, "--cell 1 --threshold=27.2")
      == CommandResult { stdout: alarm_heading + "2,0,2.500,0.500,27.219\n" }
  })
}

test "a threshold below any reading lists every open cell" with scenarios {
  with_tool(() => {
    hall = "floor 2 1\nrack R 1 0 1 1\nprobe a 0.5 0.5 -65504\n"
    expect run_fill(hall, "--cell 1 --threshold=-65505")
      == CommandResult { stdout: alarm_heading + "0,0,0.500,0.500,-65504.000\n" }
  })
}

test "a moved probe's old line gets the plan refused" with scenarios {
  with_tool(() => {
    probes = "probe A4-inlet 0.5 0.5 20\nprobe B1-inlet 1.5 0.5 22\nprobe A4-inlet 2.5 0.5 30\n"
    expect_refusal(
      "floor 3 1\n{probes}",
      "line 4: there's already a probe named A4-inlet, on line 2",
    )
  })
}

test "a name may repeat on racks and blocked areas, or in another case" with scenarios {
  with_tool(() => {
    obstacles = "rack a 0 1 1 1\rrack a 1 1 1 1\rblocked a 2 1 1 1\r"
    hall = "floor 3 2\r{obstacles}probe a 0.5 0.5 20\rprobe A 2.5 0.5 30\r"
    expect run_fill(hall, "--cell 1 --threshold=24") == CommandResult {
      stdout: alarm_heading + "1,0,1.500,0.500,25.000\n2,0,2.500,0.500,30.000\n",
    }
  })
}

test "a grid of over 100,000,000 cells is refused, and blocked ones count" with scenarios {
  with_tool(() => {
    store = "floor 10.001 10\nblocked store 0 0 5 10\nprobe a 7 5 20\n"
    expect_refusal(store, too_many_cells("100010000"), "--cell 0.001 --threshold=27")
  })
}

fn too_many_cells(count: Str) -> Text {
  "the grid would have {count} cells, and the limit is 100000000; use a larger cell"
}

test "an aisle with no probe, or two that overlap, get the plan refused" with scenarios {
  with_tool(() => {
    expect_refusal(
      "floor 4 1\naisle west 0 0 2 1\nprobe a 2 0.5 20\n",
      "line 2: aisle west has no probes",
    )

    aisles = "aisle west 0 0 2.001 1\naisle east 2 0 2 1\n"
    expect_refusal(
      "floor 4 1\n{aisles}probe a 0.5 0.5 20\nprobe b 3.5 0.5 30\n",
      "line 3: aisle east overlaps west, on line 2",
    )
  })
}

test "an aisle's cells come from its own probes, and other cells from all of them" with scenarios {
  with_tool(() => {
    aisles = "aisle south 0 0 3 1\naisle north 0 2 3 1\nrack R 0 1 3 1\n"
    hall = "floor 3 3\n{aisles}probe s1 0.5 1 28.5\nprobe n1 2.5 2 20\n"
    expect run_fill(hall, "--cell 1 --threshold=27") == CommandResult {
      stdout: alarm_heading
        + "0,0,0.500,0.500,28.500\n1,0,1.500,0.500,28.500\n2,0,2.500,0.500,28.500\n",
    }

    probes = "probe a 0.5 0.5 20\nprobe b 2.5 0.5 30\nprobe out 5.5 0.5 40\n"
    touching = "floor 6 1\n{probes}aisle west 0 0 1.5 1\naisle east 1.5 0 2.5 1\n"
    expect run_fill(touching, "--cell 1 --threshold=0") == CommandResult {
      stdout: """
        column,row,x,y,temperature
        0,0,0.500,0.500,20.000
        1,0,1.500,0.500,30.000
        2,0,2.500,0.500,30.000
        3,0,3.500,0.500,30.000
        4,0,4.500,0.500,37.156
        5,0,5.500,0.500,40.000

        """,
    }
  })
}

const rack_heading = "rack,aisle,column,row,x,y,temperature\n"

fn unchecked(rack: Str) -> Text {
  "heatmap: rack {rack} is unchecked: it faces no aisle, or the cells are too coarse\n"
}

test "--racks lists the hot racks of the example hall, hottest first" with scenarios {
  hall = "{example_hall}probe exhaust 3.3 0.3 38\n"
  with_tool(() => {
    expect run_fill(hall, "--cell 0.3 --threshold=24 --racks") == CommandResult {
      stdout: """
        rack,aisle,column,row,x,y,temperature
        A4,cold1,9,4,2.850,1.350,28.406
        A3,cold1,7,4,2.250,1.350,26.813
        B3,cold1,7,7,2.250,2.250,24.203
        B4,cold1,8,7,2.550,2.250,24.188

        """,
    }

    expect run_fill(hall, "--cell 0.3 --threshold=28.4 --racks")
      == CommandResult { stdout: rack_heading }
  })
}

test "--racks quotes names, skips blocked areas and names an unchecked rack" with scenarios {
  hall = """
    floor 4 3
    aisle cold 0 0 3 1.4
    rack A,1 0 1.4 1 1.6
    rack 19"B 1 1.4 1 1.6
    blocked cooler 2 1.4 1 1.6
    rack spare 3 2 1 1
    probe p 0.5 1.4 30
    probe q 2.5 0.5 20

    """

  with_tool(() => {
    expect run_fill(hall, "--cell 1 --threshold=20 --racks") == CommandResult {
      stdout: rack_heading
        + "\"A,1\",cold,0,1,0.500,1.500,30.000\n"
        + "\"19\"\"B\",cold,1,0,1.500,0.500,23.563\n",
      stderr: unchecked("spare at 3.000 2.000"),
    }
  })
}

test "equally hot racks keep the plan's order, even if they share a name" with scenarios {
  hall = """
    floor 4 5
    aisle one 0 0 4 1
    aisle two 0 2 4 1
    aisle three 0 4 4 1
    rack Z 2 1 2 1
    rack A 0 1 1 1
    rack A 1 1 1 1
    rack K 0 3 4 1
    probe p 0.5 0.5 81
    probe q 0.5 2.5 80.6
    probe r 0.5 4.5 70

    """

  with_tool(() => {
    expect run_fill(hall, "--cell 1 --threshold=80.6 --racks") == CommandResult {
      stdout: """
        rack,aisle,column,row,x,y,temperature
        Z,one,2,0,2.500,0.500,81.000
        A,one,0,0,0.500,0.500,81.000
        A,one,1,0,1.500,0.500,81.000

        """,
    }
  })
}

test "an aisle's name is quoted too, and each unchecked rack gets a line" with scenarios {
  with_tool(() => {
    row = "rack R 1 0 1 1\nrack \"x 2 0 1 1\nrack \"x 3 0 1 1\n"
    hall = "floor 4 1\naisle \"a\",b 0 0 1 1\n{row}probe p 0 0 -65504\n"
    expect run_fill(hall, "--cell 1 --threshold=-65505 --racks") == CommandResult {
      stdout: rack_heading + "R,\"\"\"a\"\",b\",0,0,0.500,0.500,-65504.000\n",
      stderr: unchecked("\"x at 2.000 0.000") + unchecked("\"x at 3.000 0.000"),
    }
  })
}

test "a hall with an aisle and no racks has only the heading" with scenarios {
  with_tool(() => {
    expect run_fill(
      "floor 1 1\naisle a 0 0 1 1\nprobe p 0 0 30\n",
      "--cell 1 --threshold=27 --racks",
    ) == CommandResult { stdout: rack_heading }
  })
}

test "--racks is refused for a plan with no aisles" with scenarios {
  with_tool(() => {
    expect_refusal(
      "floor 2 1\nrack R 1 0 1 1\nprobe a 1 0.5 30\n",
      "--racks needs a plan that marks at least one aisle",
      "--cell 1 --threshold=27 --racks",
    )
  })
}

fn dead(probe: Str, stand_in: Str) -> Text {
  "heatmap: probe {probe} is dead, and takes the reading of {stand_in}\n"
}

test "a dead probe takes the nearest live reading, and counts in the weighting" with scenarios {
  with_tool(() => {
    probes = "probe west 0.5 0.5 30\nprobe quiet 1.5 0.5 dead\nprobe east 4.5 0.5 20\n"
    expect run_fill("floor 5 1\n{probes}", "--cell 1 --threshold=25") == CommandResult {
      stdout: alarm_heading
        + "0,0,0.500,0.500,30.000\n1,0,1.500,0.500,30.000\n2,0,2.500,0.500,28.328\n",
      stderr: dead("quiet", "west"),
    }
  })
}

test "of two equally near probes, the first in the plan stands in" with scenarios {
  with_tool(() => {
    probes = "probe quiet 2.5 0.5 dead\nprobe east 4.5 0.5 30\nprobe west 0.5 0.5 20\n"
    expect run_fill("floor 5 1\n{probes}", "--cell 1 --threshold=25") == CommandResult {
      stdout: """
        column,row,x,y,temperature
        1,0,1.500,0.500,25.266
        2,0,2.500,0.500,30.000
        3,0,3.500,0.500,29.469
        4,0,4.500,0.500,30.000

        """,
      stderr: dead("quiet", "east"),
    }
  })
}

test "a dead probe doesn't pass on the reading that it took" with scenarios {
  hall = """
    floor 6 1
    probe west 0.5 0.5 30
    probe one 2.5 0.5 dead
    probe two 3.5 0.5 dead  # unplugged
    probe east 5.5 0.5 20

    """

  with_tool(() => {
    expect run_fill(hall, "--cell 1 --threshold=0") == CommandResult {
      stdout: """
        column,row,x,y,temperature
        0,0,0.500,0.500,30.000
        1,0,1.500,0.500,28.656
        2,0,2.500,0.500,30.000
        3,0,3.500,0.500,20.000
        4,0,4.500,0.500,21.344
        5,0,5.500,0.500,20.000

        """,
      stderr: dead("one", "west") + dead("two", "east"),
    }
  })
}

test "the nearest probe may be on a diagonal" with scenarios {
  with_tool(() => {
    probes = "probe quiet 0.5 0.5 dead\nprobe along 3.5 0.5 20\nprobe across 2.5 2.5 30\n"
    expect run_fill("floor 4 3\n{probes}", "--cell 1 --threshold=29") == CommandResult {
      stdout: """
        column,row,x,y,temperature
        0,0,0.500,0.500,30.000
        0,1,0.500,1.500,29.234
        1,2,1.500,2.500,29.063
        2,2,2.500,2.500,30.000

        """,
      stderr: dead("quiet", "across"),
    }
  })
}

test "a dead probe counts for the rack list" with scenarios {
  with_tool(() => {
    hall = example_hall.replace("2.4 24.1", "2.4 dead")
    expect run_fill(hall, "--cell 0.3 --threshold=27 --racks") == CommandResult {
      stdout: """
        rack,aisle,column,row,x,y,temperature
        A4,cold1,9,4,2.850,1.350,28.406
        B4,cold1,9,7,2.850,2.250,28.406
        A3,cold1,7,4,2.250,1.350,27.359
        B3,cold1,7,7,2.250,2.250,27.344

        """,
      stderr: dead("B4-inlet", "A4-inlet"),
    }
  })
}

test "a nearer probe outside the aisle neither lists a cool rack nor hides a hot one"
    with scenarios {
  with_tool(() => {
    hall = "floor 4 3\naisle cold 0 0 4 1\nrack R 0 1 4 1\nprobe quiet 0.5 1 dead\n"
    stderr = dead("quiet", "far")
    expect run_fill("{hall}probe behind 0.5 2 38\nprobe far 3.5 1 20\n", "-c 1 -t 27 --racks")
      == CommandResult { stdout: rack_heading, stderr }
    expect run_fill("{hall}probe behind 0.5 2 18\nprobe far 3.5 1 30\n", "-c 1 -t 27 --racks")
      == CommandResult { stdout: rack_heading + "R,cold,0,0,0.500,0.500,30.000\n", stderr }
  })
}

test "a plan or an aisle whose probes are all dead is refused" with scenarios {
  with_tool(() => {
    hall = "floor 5 1\nprobe west 0.5 0.5 dead\n"
    for aisle in ["", "aisle cold 0 0 2 1\n", "aisle empty 2 0 1 1\n"] {
      expect_refusal("{hall}probe east 4.5 0.5 dead\n{aisle}", "all of the plan's probes are dead")
    }

    expect_refusal(
      "{hall}probe east 4.5 0.5 20\naisle cold 0 0 2 1\n",
      "line 4: aisle cold has only dead probes, and none outside it may stand in",
    )
  })
}

test "dead has to be in lower case, and a dead probe follows the usual rules" with scenarios {
  with_tool(() => {
    hall = "floor 5 1\nprobe west 0.5 0.5 30\n"
    expect_refusal(
      "{hall}probe east 4.5 0.5 Dead\n",
      "line 3: a reading has to be a number from -65504 to 65504, or dead in lower case",
    )
    expect_refusal(
      "{hall}probe west 4.5 0.5 dead\n",
      "line 3: there's already a probe named west, on line 2",
    )
    expect_refusal(
      "{hall}probe east 0.6 0.5 dead\n",
      "probes west and east are both in the cell at column 0, row 0",
    )
    expect_refusal(
      "{hall}probe east 5.001 0.5 dead\n",
      "line 3: this reaches past the edge of the floor",
    )
    expect_refusal(
      "{hall}probe east 4.5 0.5 dead\nrack R 4 0 1 1\n",
      "line 3: this probe is on blocked floor; put it in the aisle or on the rack's face",
    )
  })
}

test "a dead probe's line has both names in full, however long" with scenarios {
  with_tool(() => {
    (quiet, live) = ("q".repeat(2000), "l".repeat(2000))
    expect run_fill(
      "floor 2 1\nprobe {quiet} 0 0 dead\nprobe {live} 2 0 20\n",
      "--cell 1 --threshold=25",
    ) == CommandResult { stdout: alarm_heading, stderr: dead(quiet, live) }
  })
}

fn stray(probe: Str) -> Text {
  "heatmap: probe {probe} is on an aisle's edge but in no aisle, so the rack list doesn't use it\n"
}

test "--racks names a probe at a row's end, and a plain fill doesn't" with scenarios {
  with_tool(() => {
    hall = "{example_hall}probe row-end 3 2.4 35\n"
    expect run_fill(hall, "--cell 0.3 --threshold=27 --racks") == CommandResult {
      stdout: rack_heading + "A4,cold1,9,4,2.850,1.350,28.406\n",
      stderr: stray("row-end"),
    }

    expect run_fill(hall, "--cell 0.3 --threshold=35") == CommandResult { stdout: alarm_heading }
  })
}

test "a probe isn't named if it's in the next aisle, or just past the edge" with scenarios {
  with_tool(() => {
    aisles = "aisle west 0 0 2 2\naisle east 2 0 2 2\n"
    probes = "probe a 0 0 20\nprobe between 2 1 20\nprobe past 4.001 1 35\n"
    expect run_fill("floor 5 3\n{aisles}{probes}", "--cell 1 --threshold=27 --racks")
      == CommandResult { stdout: rack_heading }
  })
}

test "dead probes, stray probes and unchecked racks are each named in the plan's order"
    with scenarios {
  hall = """
    floor 5 3
    rack spare 4 2 1 1
    aisle cold 0 0 3 1
    probe z-stray 3 0.5 35
    probe y-both 3 1 dead
    probe x-quiet 2.9 0.5 dead
    probe live 0.5 0.5 20

    """

  with_tool(() => {
    expect run_fill(hall, "--cell 1 --threshold=27 --racks") == CommandResult {
      stdout: rack_heading,
      stderr: dead("y-both", "z-stray")
        + dead("x-quiet", "live")
        + stray("z-stray")
        + stray("y-both")
        + unchecked("spare at 4.000 2.000"),
    }
  })
}

test "a probe that hangs just off a rack's face counts for that rack" with scenarios {
  with_tool(() => {
    hall = "{example_hall}probe A2-inlet 1.5 1.22 27.5\n"
    expect run_fill(hall, "--cell 0.25 --threshold=27 --racks") == CommandResult {
      stdout: """
        rack,aisle,column,row,x,y,temperature
        A4,cold1,10,4,2.625,1.125,28.406
        A2,cold1,6,4,1.625,1.125,27.500
        A3,cold1,9,5,2.375,1.375,27.391

        """,
    }
  })
}

test "a probe counts from 0.1 m off in both X and Y, but no farther" with scenarios {
  hall = """
    floor 6 3
    aisle cold 0 0 5 1.4
    rack near 0 1.4 1 1.6
    rack far 2 1.4 1 1.6
    blocked cooler 4 1.4 1 1.6
    rack corner 5 1.4 1 1.6
    probe a 0.5 1.3 30
    probe b 2.5 1.299 31
    probe c 4.9 1.3 29
    probe d 0.5 0.5 20
    probe e 2.5 0.5 21

    """

  with_tool(() => {
    expect run_fill(hall, "--cell 1 --threshold=27 --racks") == CommandResult {
      stdout: rack_heading
        + "near,cold,0,1,0.500,1.500,30.000\ncorner,cold,4,1,4.500,1.500,29.000\n",
    }
  })
}

test "a rack behind a wall is unchecked, and isn't judged from the other side" with scenarios {
  with_tool(() => {
    annex = "blocked wall 3.0 0 0.1 3.6\nrack C1 3.1 1.5 1.2 0.6\n"
    hall = example_hall.replace("floor 3.6", "floor 4.8") + annex
    stderr = unchecked("C1 at 3.100 1.500")
    expect run_fill("{hall}probe C1-inlet 4.3 1.8 35\n", "--cell 0.3 --threshold=27 --racks")
      == CommandResult { stdout: rack_heading + "A4,cold1,9,4,2.850,1.350,28.406\n", stderr }
    expect run_fill("{hall}probe C1-inlet 4.3 1.8 20\n", "--cell 0.6 --threshold=27 --racks")
      == CommandResult { stdout: rack_heading + "A4,cold1,4,2,2.700,1.500,28.406\n", stderr }
  })
}

test "an aisle that's drawn a centimeter short leaves that row unchecked" with scenarios {
  with_tool(() => {
    hall = example_hall.replace("1.2 2.4 1.2\n", "1.2 2.4 1.19\n").replace("2.4 24.1", "2.4 35")
    expect run_fill(hall, "--cell 0.3 --threshold=27 --racks") == CommandResult {
      stdout: rack_heading + "A4,cold1,9,4,2.850,1.350,28.406\nA3,cold1,7,4,2.250,1.350,27.656\n",
      stderr: lost("B1-inlet", "cold1")
        + lost("B4-inlet", "cold1")
        + unchecked("B1 at 0.600 2.400")
        + unchecked("B2 at 1.200 2.400")
        + unchecked("B3 at 1.800 2.400")
        + unchecked("B4 at 2.400 2.400"),
    }
  })
}

fn lost(probe: Str, aisle: Str) -> Text {
  "heatmap: probe {probe} isn't in aisle {aisle} but takes one of its cells, "
    + "so a rack may be missed; try a smaller cell\n"
}

test "--racks warns of a probe that takes an aisle's cell, and a plain fill doesn't"
    with scenarios {
  with_tool(() => {
    row_a = rack_heading + "A4,cold1,7,3,2.625,1.225,28.406\nA3,cold1,6,3,2.275,1.225,27.156\n"
    expect run_fill(example_hall, "--cell 0.35 --threshold=24.2 --racks")
      == CommandResult { stdout: row_a + "B4,cold1,8,6,2.975,2.275,24.281\n" }

    hall = "{example_hall}probe door 3.05 2.3 35\n"
    expect run_fill(hall, "--cell 0.35 --threshold=24.2 --racks")
      == CommandResult { stdout: row_a, stderr: lost("door", "cold1") }
    expect run_fill(hall, "--cell 0.35 --threshold=35") == CommandResult { stdout: alarm_heading }
  })
}

test "a probe in one aisle can take a cell from the next" with scenarios {
  hall = """
    floor 4 2
    aisle west 0 0 1.7 1
    aisle east 1.7 0 2.3 1
    rack W 0 1 1.6 1
    rack E 2 1 2 1
    probe a 0.5 0.5 20
    probe border 1.8 0.5 30
    probe c 3.5 0.5 30

    """

  with_tool(() => {
    expect run_fill(hall, "--cell 1 --threshold=27 --racks") == CommandResult {
      stdout: rack_heading + "E,east,2,0,2.500,0.500,30.000\n",
      stderr: lost("border", "west"),
    }
  })
}

test "lost cells come after stray probes and before unchecked racks, in the plan's order"
    with scenarios {
  hall = """
    floor 5 3
    rack spare 4 2 1 1
    aisle cold 0 0 2.7 3
    blocked pillar 2.4 1.4 0.2 0.2
    probe z-lost 2.9 2.5 35
    probe by-pillar 2.9 1.5 35
    probe y-all 2.7 0.5 dead
    probe live 0.5 0.5 20

    """

  with_tool(() => {
    expect run_fill(hall, "--cell 1 --threshold=27 --racks") == CommandResult {
      stdout: rack_heading,
      stderr: dead("y-all", "by-pillar")
        + stray("y-all")
        + lost("z-lost", "cold")
        + lost("y-all", "cold")
        + unchecked("spare at 4.000 2.000"),
    }
  })
}

// Below every reading, each rack that has an inlet cell is listed.
fn list_every_rack(model: Model, size: Int) -> CommandResult {
  listed = run_fill(model.text(), "--cell {Meters.units(size)} --threshold=-1 --racks")
  expect listed.exit_code == 0
  listed
}

test "a probe in no aisle changes the rack list only if it's warned of" with scenarios {
  with_tool(() => {
    var rng = random.new(3), harmless = 0
    for _ in 0..300 {
      size = rng.between(2, 4)
      model = random_hall(edit rng, size)
      if model.aisles.is_empty() { continue }

      listed = list_every_rack(model, size)
      var without = Model { ..model, probes: [] }
      for index, probe in model.probes {
        is_in_aisle = model.aisles.any(aisle => model.probes_in(aisle).has(probe))
        is_warned_of = listed.stderr.contains("probe p{index} isn't in aisle")
        if is_in_aisle or is_warned_of { without.probes.push(probe) }
      }

      expect list_every_rack(without, size).stdout == listed.stdout
      harmless += model.probes.size - without.probes.size
    }

    // The halls do have probes to leave out.
    expect harmless > 300
  })
}

test "the warnings of lost cells match a plain model on crowded halls" with scenarios {
  with_tool(() => {
    var rng = random.new(4), count = 0
    for _ in 0..300 {
      size = rng.between(1, 4)
      model = random_hall(edit rng, size)
      if model.aisles.is_empty() { continue }

      lines = list_every_rack(model, size).stderr.lines().map(line => "{line}\n")
      expected = model.lost_cells(size).map(((probe, aisle)) => lost("p{probe}", "a{aisle}"))
      expect lines.filter(line => line.contains("may be missed")) == expected
      count += expected.size
    }

    // The halls do have some.
    expect count > 20
  })
}

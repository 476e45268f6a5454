// What `fill` refuses: first command lines, then plans, and then grids.
import server/scenarios { read_file, read_file_bytes, run_command, write_file }
import ../main { failure, morning, run_fill, with_tool }

// The plan has to be refused with this message, and the last grid has to be left alone.
fn expect_refusal(plan: Str, message: Str, options: Str = "--cell 1 --threshold=27") {
  write_file("grid", "the last grid")
  expect run_fill(plan, options) == failure(1, message)
  expect read_file("grid") == "the last grid"
}

fn too_many_cells(count: Str) -> Text {
  "the grid would have {count} cells, and the limit is 100000000; use a larger cell"
}

test "a wrong command line or a missing file exits with 2" with scenarios {
  with_tool(() => {
    expect run_command("fill x -c 1 -t 27 -o grid") == failure(2, "\"x\": no such file or folder")
    for size in ["0", "-1", "0.0005", "wide"] {
      expect run_fill(morning, "-c {size} -t 27").exit_code == 2
    }

    expect read_file_bytes("grid") is none
  })
}

test "a threshold that would silence every alarm is refused" with scenarios {
  with_tool(() => {
    for threshold in ["nan", "inf", "1e999", "hot"] {
      expect run_fill(morning, "-c 1 -t {threshold}").exit_code == 2
    }
  })
}

test "the grid never replaces the plan" with scenarios {
  with_tool(() => {
    expect run_command("fill morning -c 1 -t 27 -o ./morning")
      == failure(1, "the grid would replace the plan")
    expect read_file("morning") == morning
  })
}

test "a refused plan leaves the last grid alone" with scenarios {
  with_tool(() => {
    expect_refusal(
      "floor 4 1\nprobe a 1 1 warm\n",
      "line 2: a reading has to be a number from -65504 to 65504, or dead in lower case",
    )
    expect_refusal(morning, "probes a and b are both in the cell at column 0, row 0", "-c 3 -t 27")
    expect_refusal("floor 4 1\n", "the plan has no probes")
    vast = "floor 2000000 2000000\nprobe a 0 0 20\n"
    expect_refusal(vast, too_many_cells("4000000000000000000"), "-c 0.001 -t 27")
  })
}

test "a plan that's cut short in a reading or a comment is refused" with scenarios {
  with_tool(() => {
    message = "the plan seems to be cut short; if it's whole, add a line end after its last line"
    for last_line in ["probe b 2.5 0.5 3", "# the next ais"] {
      expect_refusal("floor 3 1\nprobe a 0.5 0.5 20\n{last_line}", message)
    }
  })
}

test "a moved probe's old line gets the plan refused" with scenarios {
  with_tool(() => {
    probes = "probe A4-inlet 0.5 0.5 20\nprobe B1-inlet 1.5 0.5 22\nprobe A4-inlet 2.5 0.5 30\n"
    expect_refusal(
      "floor 3 1\n{probes}",
      "line 4: there's already a probe named A4-inlet, on line 2",
    )
  })
}

test "an aisle with no probe, or two that overlap, get the plan refused" with scenarios {
  with_tool(() => {
    expect_refusal(
      "floor 4 1\naisle west 0 0 2 1\nprobe a 2 0.5 20\n",
      "line 2: aisle west has no probes",
    )

    aisles = "aisle west 0 0 2.001 1\naisle east 2 0 2 1\n"
    expect_refusal(
      "floor 4 1\n{aisles}probe a 0.5 0.5 20\nprobe b 3.5 0.5 30\n",
      "line 3: aisle east overlaps west, on line 2",
    )
  })
}

test "a plan or an aisle whose probes are all dead is refused" with scenarios {
  with_tool(() => {
    hall = "floor 5 1\nprobe west 0.5 0.5 dead\n"
    overlapping = "aisle west 0 0 3 1\naisle east 2 0 2 1\n"
    for aisle in ["", "aisle cold 0 0 2 1\n", "aisle empty 2 0 1 1\n", overlapping] {
      expect_refusal("{hall}probe east 4.5 0.5 dead\n{aisle}", "all of the plan's probes are dead")
    }

    expect_refusal(
      "{hall}probe east 4.5 0.5 20\naisle cold 0 0 2 1\n",
      "line 4: aisle cold has only dead probes, and none outside it may stand in",
    )
  })
}

test "dead has to be in lower case, and a dead probe follows the usual rules" with scenarios {
  with_tool(() => {
    hall = "floor 5 1\nprobe west 0.5 0.5 30\n"
    expect_refusal(
      "{hall}probe east 4.5 0.5 Dead\n",
      "line 3: a reading has to be a number from -65504 to 65504, or dead in lower case",
    )
    expect_refusal(
      "{hall}probe west 4.5 0.5 dead\n",
      "line 3: there's already a probe named west, on line 2",
    )
    expect_refusal(
      "{hall}probe east 0.6 0.5 dead\n",
      "probes west and east are both in the cell at column 0, row 0",
    )
    expect_refusal(
      "{hall}probe east 5.001 0.5 dead\n",
      "line 3: this reaches past the edge of the floor",
    )
    expect_refusal(
      "{hall}probe east 4.5 0.5 dead\nrack R 4 0 1 1\n",
      "line 3: this probe is on blocked floor; put it in the aisle or on the rack's face",
    )
  })
}

test "--racks is refused for a plan with no aisles" with scenarios {
  with_tool(() => {
    expect_refusal(
      "floor 2 1\nrack R 1 0 1 1\nprobe a 1 0.5 30\n",
      "--racks needs a plan that marks at least one aisle",
      "--cell 1 --threshold=27 --racks",
    )
  })
}

test "a probe on a line between cells can't share the higher one" with scenarios {
  with_tool(() => {
    hall = "floor 3 1\nprobe inlet 1 0.5 20\nprobe spare 1.999 0.5 20\n"
    expect_refusal(hall, "probes inlet and spare are both in the cell at column 1, row 0")
  })
}

test "a grid of over 100,000,000 cells is refused, and blocked ones count" with scenarios {
  with_tool(() => {
    store = "floor 10.001 10\nblocked store 0 0 5 10\nprobe a 7 5 20\n"
    expect_refusal(store, too_many_cells("100010000"), "--cell 0.001 --threshold=27")
  })
}

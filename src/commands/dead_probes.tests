// The readings that dead probes take, and how `fill` names them.
import server/scenarios { CommandResult }
import ../main { alarm_heading, dead, example_hall, rack_heading, run_fill, with_tool }

test "a dead probe takes the nearest live reading, and counts in the weighting" with scenarios {
  with_tool(() => {
    probes = "probe west 0.5 0.5 30\nprobe quiet 1.5 0.5 dead\nprobe east 4.5 0.5 20\n"
    expect run_fill("floor 5 1\n{probes}", "--cell 1 --threshold=25") == CommandResult {
      stdout: alarm_heading
        + "0,0,0.500,0.500,30.000\n1,0,1.500,0.500,30.000\n2,0,2.500,0.500,28.328\n",
      stderr: dead("quiet", "west"),
    }
  })
}

test "of two equally near probes, the first in the plan stands in" with scenarios {
  with_tool(() => {
    probes = "probe quiet 2.5 0.5 dead\nprobe east 4.5 0.5 30\nprobe west 0.5 0.5 20\n"
    expect run_fill("floor 5 1\n{probes}", "--cell 1 --threshold=25") == CommandResult {
      stdout: """
        column,row,x,y,temperature
        1,0,1.500,0.500,25.266
        2,0,2.500,0.500,30.000
        3,0,3.500,0.500,29.469
        4,0,4.500,0.500,30.000

        """,
      stderr: dead("quiet", "east"),
    }
  })
}

test "the nearest probe may be on a diagonal" with scenarios {
  with_tool(() => {
    probes = "probe quiet 0.5 0.5 dead\nprobe along 3.5 0.5 20\nprobe across 2.5 2.5 30\n"
    expect run_fill("floor 4 3\n{probes}", "--cell 1 --threshold=29") == CommandResult {
      stdout: """
        column,row,x,y,temperature
        0,0,0.500,0.500,30.000
        0,1,0.500,1.500,29.234
        1,2,1.500,2.500,29.063
        2,2,2.500,2.500,30.000

        """,
      stderr: dead("quiet", "across"),
    }
  })
}

test "a dead probe doesn't pass on the reading that it took" with scenarios {
  hall = """
    floor 6 1
    probe west 0.5 0.5 30
    probe one 2.5 0.5 dead
    probe two 3.5 0.5 dead  # unplugged
    probe east 5.5 0.5 20

    """

  with_tool(() => {
    expect run_fill(hall, "--cell 1 --threshold=0") == CommandResult {
      stdout: """
        column,row,x,y,temperature
        0,0,0.500,0.500,30.000
        1,0,1.500,0.500,28.656
        2,0,2.500,0.500,30.000
        3,0,3.500,0.500,20.000
        4,0,4.500,0.500,21.344
        5,0,5.500,0.500,20.000

        """,
      stderr: dead("one", "west") + dead("two", "east"),
    }
  })
}

test "a dead probe counts for the rack list" with scenarios {
  with_tool(() => {
    hall = example_hall.replace("2.4 24.1", "2.4 dead")
    expect run_fill(hall, "--cell 0.3 --threshold=27 --racks") == CommandResult {
      stdout: """
        rack,aisle,column,row,x,y,temperature
        A4,cold1,9,4,2.850,1.350,28.406
        B4,cold1,9,7,2.850,2.250,28.406
        A3,cold1,7,4,2.250,1.350,27.359
        B3,cold1,7,7,2.250,2.250,27.344

        """,
      stderr: dead("B4-inlet", "A4-inlet"),
    }
  })
}

test "a nearer probe outside the aisle neither lists a cool rack nor hides a hot one"
    with scenarios {
  with_tool(() => {
    hall = "floor 4 3\naisle cold 0 0 4 1\nrack R 0 1 4 1\nprobe quiet 0.5 1 dead\n"
    stderr = dead("quiet", "far")
    expect run_fill("{hall}probe behind 0.5 2 38\nprobe far 3.5 1 20\n", "-c 1 -t 27 --racks")
      == CommandResult { stdout: rack_heading, stderr }
    expect run_fill("{hall}probe behind 0.5 2 18\nprobe far 3.5 1 30\n", "-c 1 -t 27 --racks")
      == CommandResult { stdout: rack_heading + "R,cold,0,0,0.500,0.500,30.000\n", stderr }
  })
}

test "a dead probe's stand-in lists each rack along the aisle" with scenarios {
  with_tool(() => {
    hall = "floor 4 3\naisle cold 0 0 4 1\nrack R 0 1 2 1\nrack S 2 1 2 1\n"
    probes = "probe quiet 0.5 1 dead\nprobe behind 0.5 2 18\nprobe far 3.5 1 30\n"
    expect run_fill(hall + probes, "--cell 1 --threshold=27 --racks") == CommandResult {
      stdout: rack_heading + "R,cold,0,0,0.500,0.500,30.000\nS,cold,2,0,2.500,0.500,30.000\n",
      stderr: dead("quiet", "far"),
    }
  })
}

test "a dead probe's line has both names in full, however long" with scenarios {
  with_tool(() => {
    (quiet, live) = ("q".repeat(2000), "l".repeat(2000))
    expect run_fill(
      "floor 2 1\nprobe {quiet} 0 0 dead\nprobe {live} 2 0 20\n",
      "--cell 1 --threshold=25",
    ) == CommandResult { stdout: alarm_heading, stderr: dead(quiet, live) }
  })
}

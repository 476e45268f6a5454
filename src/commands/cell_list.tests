// The cells that `fill` lists.
import server/scenarios { CommandResult }
import ../main { alarm_heading, morning, run_fill, with_tool }

test "with no alarms, the list has only its heading" with scenarios {
  with_tool(() => {
    expect run_fill(morning, "-c 1 -t 30") == CommandResult { stdout: alarm_heading }
  })
}

test "a reading that equals the threshold raises no alarm" with scenarios {
  with_tool(() => {
    hall = "floor 3 1\nprobe a 0.5 0.5 80.6\nprobe b 2.5 0.5 80.6\n"
    expect run_fill(hall, "--cell 1 --threshold=80.6") == CommandResult { stdout: alarm_heading }
  })
}

test "a higher reading is listed unless it rounds to the same value as the threshold"
    with scenarios {
  with_tool(() => {
    probes = "probe a 0.5 0.5 27.2\nprobe b 1.5 0.5 27.21\nprobe c 2.5 0.5 27.22\n"
    hall = "floor 3 1\n{probes}"
    expect run_fill(hall, "--cell 1 --threshold=27.2")
      == CommandResult { stdout: alarm_heading + "2,0,2.500,0.500,27.219\n" }
  })
}

test "a threshold below any reading lists every open cell" with scenarios {
  with_tool(() => {
    hall = "floor 2 1\nrack R 1 0 1 1\nprobe a 0.5 0.5 -65504\n"
    expect run_fill(hall, "--cell 1 --threshold=-65505")
      == CommandResult { stdout: alarm_heading + "0,0,0.500,0.500,-65504.000\n" }
  })
}

test "an aisle's cells come from its own probes, and other cells from all of them" with scenarios {
  with_tool(() => {
    aisles = "aisle south 0 0 3 1\naisle north 0 2 3 1\nrack R 0 1 3 1\n"
    hall = "floor 3 3\n{aisles}probe s1 0.5 1 28.5\nprobe n1 2.5 2 20\n"
    expect run_fill(hall, "--cell 1 --threshold=27") == CommandResult {
      stdout: alarm_heading
        + "0,0,0.500,0.500,28.500\n1,0,1.500,0.500,28.500\n2,0,2.500,0.500,28.500\n",
    }

    probes = "probe a 0.5 0.5 20\nprobe b 2.5 0.5 30\nprobe out 5.5 0.5 40\n"
    touching = "floor 6 1\n{probes}aisle west 0 0 1.5 1\naisle east 1.5 0 2.5 1\n"
    expect run_fill(touching, "--cell 1 --threshold=0") == CommandResult {
      stdout: """
        column,row,x,y,temperature
        0,0,0.500,0.500,20.000
        1,0,1.500,0.500,30.000
        2,0,2.500,0.500,30.000
        3,0,3.500,0.500,30.000
        4,0,4.500,0.500,37.156
        5,0,5.500,0.500,40.000

        """,
    }
  })
}

test "a name may repeat on racks and blocked areas, or in another case" with scenarios {
  with_tool(() => {
    obstacles = "rack a 0 1 1 1\rrack a 1 1 1 1\rblocked a 2 1 1 1\r"
    hall = "floor 3 2\r{obstacles}probe a 0.5 0.5 20\rprobe A 2.5 0.5 30\r"
    expect run_fill(hall, "--cell 1 --threshold=24") == CommandResult {
      stdout: alarm_heading + "1,0,1.500,0.500,25.000\n2,0,2.500,0.500,30.000\n",
    }
  })
}

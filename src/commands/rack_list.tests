// The racks that `fill --racks` lists, and those that it names as unchecked.
import server/scenarios { CommandResult }
import ../main { example_hall, lost, rack_heading, run_fill, unchecked, with_tool }

test "--racks lists the hot racks of the example hall, hottest first" with scenarios {
  hall = "{example_hall}probe exhaust 3.3 0.3 38\n"
  with_tool(() => {
    expect run_fill(hall, "--cell 0.3 --threshold=24 --racks") == CommandResult {
      stdout: """
        rack,aisle,column,row,x,y,temperature
        A4,cold1,9,4,2.850,1.350,28.406
        A3,cold1,7,4,2.250,1.350,26.813
        B3,cold1,7,7,2.250,2.250,24.203
        B4,cold1,8,7,2.550,2.250,24.188

        """,
    }

    expect run_fill(hall, "--cell 0.3 --threshold=28.4 --racks")
      == CommandResult { stdout: rack_heading }
  })
}

test "a hall with an aisle and no racks has only the heading" with scenarios {
  with_tool(() => {
    expect run_fill(
      "floor 1 1\naisle a 0 0 1 1\nprobe p 0 0 30\n",
      "--cell 1 --threshold=27 --racks",
    ) == CommandResult { stdout: rack_heading }
  })
}

test "equally hot racks keep the plan's order, even if they share a name" with scenarios {
  hall = """
    floor 4 5
    aisle one 0 0 4 1
    aisle two 0 2 4 1
    aisle three 0 4 4 1
    rack Z 2 1 2 1
    rack A 0 1 1 1
    rack A 1 1 1 1
    rack K 0 3 4 1
    probe p 0.5 0.5 81
    probe q 0.5 2.5 80.6
    probe r 0.5 4.5 70

    """

  with_tool(() => {
    expect run_fill(hall, "--cell 1 --threshold=80.6 --racks") == CommandResult {
      stdout: """
        rack,aisle,column,row,x,y,temperature
        Z,one,2,0,2.500,0.500,81.000
        A,one,0,0,0.500,0.500,81.000
        A,one,1,0,1.500,0.500,81.000

        """,
    }
  })
}

test "--racks quotes names, skips blocked areas and names an unchecked rack" with scenarios {
  hall = """
    floor 4 3
    aisle cold 0 0 3 1.4
    rack A,1 0 1.4 1 1.6
    rack 19"B 1 1.4 1 1.6
    blocked cooler 2 1.4 1 1.6
    rack spare 3 2 1 1
    probe p 0.5 1.4 30
    probe q 2.5 0.5 20

    """

  with_tool(() => {
    expect run_fill(hall, "--cell 1 --threshold=20 --racks") == CommandResult {
      stdout: rack_heading
        + "\"A,1\",cold,0,1,0.500,1.500,30.000\n"
        + "\"19\"\"B\",cold,1,0,1.500,0.500,23.563\n",
      stderr: unchecked("spare at 3.000 2.000"),
    }
  })
}

test "an aisle's name is quoted too, and each unchecked rack gets a line" with scenarios {
  with_tool(() => {
    row = "rack R 1 0 1 1\nrack \"x 2 0 1 1\nrack \"x 3 0 1 1\n"
    hall = "floor 4 1\naisle \"a\",b 0 0 1 1\n{row}probe p 0 0 -65504\n"
    expect run_fill(hall, "--cell 1 --threshold=-65505 --racks") == CommandResult {
      stdout: rack_heading + "R,\"\"\"a\"\",b\",0,0,0.500,0.500,-65504.000\n",
      stderr: unchecked("\"x at 2.000 0.000") + unchecked("\"x at 3.000 0.000"),
    }
  })
}

test "a probe that hangs just off a rack's face counts for that rack" with scenarios {
  with_tool(() => {
    hall = "{example_hall}probe A2-inlet 1.5 1.22 27.5\n"
    expect run_fill(hall, "--cell 0.25 --threshold=27 --racks") == CommandResult {
      stdout: """
        rack,aisle,column,row,x,y,temperature
        A4,cold1,10,4,2.625,1.125,28.406
        A2,cold1,6,4,1.625,1.125,27.500
        A3,cold1,9,5,2.375,1.375,27.391

        """,
    }
  })
}

test "a probe counts from 0.1 m off in both X and Y, but no farther" with scenarios {
  hall = """
    floor 6 3
    aisle cold 0 0 5 1.4
    rack near 0 1.4 1 1.6
    rack far 2 1.4 1 1.6
    blocked cooler 4 1.4 1 1.6
    rack corner 5 1.4 1 1.6
    probe a 0.5 1.3 30
    probe b 2.5 1.299 31
    probe c 4.9 1.3 29
    probe d 0.5 0.5 20
    probe e 2.5 0.5 21

    """

  with_tool(() => {
    expect run_fill(hall, "--cell 1 --threshold=27 --racks") == CommandResult {
      stdout: rack_heading
        + "near,cold,0,1,0.500,1.500,30.000\ncorner,cold,4,1,4.500,1.500,29.000\n",
    }
  })
}

test "a rack behind a wall is unchecked, and isn't judged from the other side" with scenarios {
  with_tool(() => {
    annex = "blocked wall 3.0 0 0.1 3.6\nrack C1 3.1 1.5 1.2 0.6\n"
    hall = example_hall.replace("floor 3.6", "floor 4.8") + annex
    stderr = unchecked("C1 at 3.100 1.500")
    expect run_fill("{hall}probe C1-inlet 4.3 1.8 35\n", "--cell 0.3 --threshold=27 --racks")
      == CommandResult { stdout: rack_heading + "A4,cold1,9,4,2.850,1.350,28.406\n", stderr }
    expect run_fill("{hall}probe C1-inlet 4.3 1.8 20\n", "--cell 0.6 --threshold=27 --racks")
      == CommandResult { stdout: rack_heading + "A4,cold1,4,2,2.700,1.500,28.406\n", stderr }
  })
}

test "an aisle that's drawn a centimeter short leaves that row unchecked" with scenarios {
  with_tool(() => {
    hall = example_hall.replace("1.2 2.4 1.2\n", "1.2 2.4 1.19\n").replace("2.4 24.1", "2.4 35")
    expect run_fill(hall, "--cell 0.3 --threshold=27 --racks") == CommandResult {
      stdout: rack_heading + "A4,cold1,9,4,2.850,1.350,28.406\nA3,cold1,7,4,2.250,1.350,27.656\n",
      stderr: lost("B1-inlet", "cold1")
        + lost("B4-inlet", "cold1")
        + unchecked("B1 at 0.600 2.400")
        + unchecked("B2 at 1.200 2.400")
        + unchecked("B3 at 1.800 2.400")
        + unchecked("B4 at 2.400 2.400"),
    }
  })
}

test "a failed sensor's -127 is believed, and takes hot racks off the list" with scenarios {
  with_tool(() => {
    (hall, options) = ("{example_hall}probe B2-inlet 1.5 2.4", "--cell 0.3 --threshold=24 --racks")
    expect run_fill("{hall} dead\n", options).stdout.contains("\nA3,")
    expect not run_fill("{hall} -127\n", options).stdout.contains("\nA3,")
  })
}

test "one cool probe in front of the next rack is enough to check a rack" with scenarios {
  with_tool(() => {
    hall = "floor 2 1\naisle cold 0 0 2 0.4\nrack R 0 0.4 0.7 0.6\nrack S 0.7 0.4 1.3 0.6\n"
    expect run_fill("{hall}probe p 0.6 0.4 20\n", "--cell 1 --threshold=27 --racks")
      == CommandResult { stdout: rack_heading }
    expect run_fill("{hall}probe p 0.599 0.4 20\n", "--cell 1 --threshold=27 --racks")
      == CommandResult { stdout: rack_heading, stderr: unchecked("S at 0.700 0.400") }
  })
}

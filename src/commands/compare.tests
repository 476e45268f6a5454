// The cells that `compare` lists, and what it refuses.
import server/scenarios { CommandResult, read_file_bytes, run_command, write_file }
import ../main { evening, failure, morning, run_fill, with_tool }

const warming_heading = "column,row,x,y,before,after,rise\n"

fn make_grid(plan: Str, cell_size: Str, name: Str) {
  expect run_fill(plan, "-c {cell_size} -t 27", out: name).exit_code == 0
}

test "compare lists the cells that warmed" with scenarios {
  with_tool(() => {
    make_grid(morning, "1", "a")
    make_grid(evening, "1", "b")
    middle = "1,0,1.500,0.500,25.000,25.750,0.750\n"
    end = "2,0,2.500,0.500,30.000,32.500,2.500\n"
    expect run_command("compare a b") == CommandResult { stdout: warming_heading + middle + end }
    expect run_command("compare a b --rise 1") == CommandResult { stdout: warming_heading + end }
    expect run_command("compare a a") == CommandResult { stdout: warming_heading }
    expect run_command("compare a b --rise -1").exit_code == 2
  })
}

test "compare says when a rack has come or gone" with scenarios {
  with_tool(() => {
    make_grid(morning, "1", "a")
    make_grid(morning.replace("rack", "# rack"), "1", "b")
    expect run_command("compare a b") == CommandResult {
      stdout: warming_heading,
      stderr: "heatmap: cells left out as only one grid blocks them: 1\n",
    }
  })
}

test "a rise that equals --rise is listed if the saved values round apart" with scenarios {
  with_tool(() => {
    earlier = "floor 5 1\nrack R 4 0 1 1\nprobe a 1 0.5 30.3\nprobe b 4 0.5 20\n"
    expect run_fill(earlier, "-c 1 -t 0", out: "a") == CommandResult {
      stdout: """
        column,row,x,y,temperature
        0,0,0.500,0.500,30.094
        1,0,1.500,0.500,30.297
        2,0,2.500,0.500,25.156
        3,0,3.500,0.500,20.000

        """,
    }

    later = "floor 5 1\nprobe a 1 0.5 32.3\nprobe b 4 0.5 20.5\n"
    expect run_fill(later, "-c 1 -t 0", out: "b") == CommandResult {
      stdout: """
        column,row,x,y,temperature
        0,0,0.500,0.500,32.063
        1,0,1.500,0.500,32.313
        2,0,2.500,0.500,26.406
        3,0,3.500,0.500,20.953
        4,0,4.500,0.500,20.500

        """,
    }

    expect run_command("compare a b --rise 2") == CommandResult {
      stdout: warming_heading + "1,0,1.500,0.500,30.297,32.313,2.016\n",
      stderr: "heatmap: cells left out as only one grid blocks them: 1\n",
    }
  })
}

test "a rise that would hide every cell is refused" with scenarios {
  with_tool(() => {
    make_grid(morning, "1", "a")
    for rise in ["nan", "inf", "1e999"] {
      expect run_command("compare a a --rise {rise}").exit_code == 2
    }
  })
}

test "compare refuses grids that don't match, and other files" with scenarios {
  with_tool(() => {
    make_grid(morning, "1", "a")
    make_grid(morning, "0.5", "fine")
    expect run_command("compare a fine")
      == failure(1, "the grids don't match: 4 by 1 cells of 1.000 m, and 8 by 2 cells of 0.500 m")
    expect run_command("compare morning a")
      == failure(1, "can't use the first grid: it isn't a grid file")
    expect run_command("compare a morning")
      == failure(1, "can't use the second grid: it isn't a grid file")
    expect run_command("compare a x") == failure(2, "\"x\": no such file or folder")
  })
}

test "compare refuses grids with as many cells, but in other places" with scenarios {
  with_tool(() => {
    make_grid(morning, "1", "a")
    make_grid("floor 8 2\nprobe a 1 1 40\n", "2", "coarse")
    expect run_command("compare a coarse")
      == failure(1, "the grids don't match: 4 by 1 cells of 1.000 m, and 4 by 1 cells of 2.000 m")
    make_grid("floor 1 4\nprobe a 1 1 40\n", "1", "tall")
    expect run_command("compare a tall")
      == failure(1, "the grids don't match: 4 by 1 cells of 1.000 m, and 1 by 4 cells of 1.000 m")
  })
}

test "compare refuses a grid that was cut short, and lists nothing" with scenarios {
  with_tool(() => {
    make_grid(morning, "1", "a")
    make_grid(evening, "1", "b")
    whole = read_file_bytes("b") else panic("it was just written")
    write_file("b", whole[..whole.size - 2])
    expect run_command("compare a b") == failure(
      1,
      "can't use the second grid: its header doesn't match the number of cells that follow",
    )
  })
}

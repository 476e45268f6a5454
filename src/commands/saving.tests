// What `fill` saves, and what it leaves alone when something goes wrong.
import server/scenarios { CommandResult, check_all_or_nothing, check_concurrent, read_file_bytes }
import ../main { morning, run_fill, with_tool }

test "fill writes the grid, and lists the cells above the threshold" with scenarios {
  with_tool(() => {
    expect run_fill(morning, "-c 1 -t 24") == CommandResult {
      stdout: "column,row,x,y,temperature\n1,0,1.500,0.500,25.000\n2,0,2.500,0.500,30.000\n",
    }

    header: List<u8> = ['R', 'I', 'H', '1', 4, 0, 0, 0, 1, 0, 0, 0, 0xe8, 3, 0, 0]
    expect read_file_bytes("grid") == header + [0x00, 0x4d, 0x40, 0x4e, 0x80, 0x4f, 0x00, 0x7e]
  })
}

test "--out replaces a file that isn't a grid, even another plan" with scenarios {
  with_tool(() => {
    expect run_fill(morning, "-c 1 -t 27").exit_code == 0
    expect run_fill(morning, "-c 1 -t 27", out: "evening").exit_code == 0
    expect read_file_bytes("evening") == read_file_bytes("grid")
  })
}

test "whatever fails, the grid file is the old one or the new one" with scenarios {
  with_tool(() => {
    expect run_fill(morning, "-c 1 -t 27").exit_code == 0
    check_all_or_nothing("fill evening -c 0.5 -t 27 -o grid")
  })
}

test "two runs that write one grid act as if one ran after the other" with scenarios {
  with_tool(
    () => check_concurrent("fill morning -c 1 -t 27 -o grid", "fill evening -c 0.5 -t 27 -o grid")
  )
}

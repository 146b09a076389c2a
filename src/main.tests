// A whole run, on a simulated machine. The tests in command/ take each subject further.
import server/scenarios { CommandResult, read_file, read_file_bytes, run_command }
import ./command/tool { refusal, run_design, with_tool }
import ./examples { commuter_braking, commuter_capped }
import ./plain_reports
import ./samples
import ./table_file

test "writes each file, and says where the table ends" with scenarios {
  with_tool(() => {
    expect run_command("round.json out") == CommandResult {
      stdout: """
        4 speeds by 4 torques, with 7 marked unreachable
        The table ends at 1500 rpm: at 2000 rpm no currents are within the limits.

        """,
    }

    table = current_table.build(Grid(samples.round))
    expect read_file_bytes("out/table.bin") == table_file.encode(table)
    expect read_file("out/table.csv") == plain_reports.entries(table)
    expect read_file("out/efficiency.csv") == plain_reports.efficiency_map(table)
    expect read_file("out/top_speed.csv") == """
      torque_nm,top_rpm,capped_by_max_rpm,table_rpm
      0,1975,0,1500
      3,1458,0,1000
      6,810,0,500
      9,,0,

      """
  })
}

test "a cap on heat changes nothing in table.bin before the braking entries" with scenarios {
  with_tool(() => {
    expect run_design(commuter_braking, "free").exit_code == 0
    expect run_design(commuter_capped).exit_code == 0
    braking_start = 16 + 4 * 61 * 45 + 4
    expect read_file_bytes("out/table.bin")?.first_items(braking_start)
      == read_file_bytes("free/table.bin")?.first_items(braking_start)
  })
}

test "says what's wrong with its files" with scenarios {
  with_tool(() => {
    expect run_command("x.json out") == refusal(`"x.json": no such file or folder`)
    expect run_command("round.json").exit_code == 2
    expect run_command("--help").stdout.contains("usage")
    expect run_command("round.json other.json").exit_code == 3
  })
}

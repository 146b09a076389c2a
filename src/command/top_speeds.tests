// The speeds that a run lists in top_speed.csv.
import json
import server/scenarios { read_file }
import ../examples { coarse_commuter, commuter, commuter_braking, commuter_capped }
import ../samples
import ./saved_table
import ./tool { run_design, with_tool }

fn top_speeds(source: Str) -> Text {
  expect run_design(source).exit_code == 0
  read_file("out/top_speed.csv") else panic("the run saved its top speeds")
}

test "lists the speed that the table delivers beside the motor's" with scenarios {
  with_tool(() => {
    fine = top_speeds(commuter_capped).lines()
    expect [fine[1], fine[39], fine[45]] == ["0,1500,1,1500", "19,377,0,375", "22,,0,"]

    coarse = top_speeds(json.encode(coarse_commuter)).lines()
    expect [coarse[1], coarse[39]] == ["0,1737,0,1500", "19,377,0,250"]
  })
}

test "neither braking nor its cap changes a top speed" with scenarios {
  source = each(commuter_braking, commuter_capped)
  with_tool(() => { expect top_speeds(source) == top_speeds(commuter) })
}

test "the saved table gives each torque unmarked up to its table_rpm, and in no faster row" (
  seed: u64,
  is_extreme: Bool,
) with scenarios {
  drive = samples.small(seed, is_extreme)
  given = each(drive, samples.with_braking(drive, seed))
  with_tool(() => {
    lines = top_speeds(json.encode(given)).lines()
    rows = saved_table.load().rows
    expect lines.size == 1 + rows[0].drive.size
    for column, line in lines[1..] {
      cells = line.split(',').list()
      expect cells.size == 4
      var fastest = ""
      for row in rows {
        is_marked = row.drive[column].is_marked
        expect is_marked == (row.rpm > (cells[3].to_int() else -1))
        if not is_marked { fastest = "{row.rpm}" }
      }

      expect cells[3] == fastest
    }
  })
}

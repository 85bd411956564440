// What the command prints for -f days.
import server/scenarios { CommandResult, run_command }
import ../logs
import ../main { with_tool }
import ./windows { three_days }

test "each date gets a row of figures and notes" with scenarios {
  figures = """
    date,trucks,largest_queue,longest_wait_min,booth_held_min,bay_held_min,booth_truck_hours,bay_truck_hours,unclear_truck_hours,notes
    2027-01-04,130,52,180,120,0,87.00,3.00,0.00,
    2027-01-05,180,52,241,120,0,83.00,284.00,0.00,drift unmeasured
    2027-01-06,91,4,970,0,0,0.00,0.00,59.25,queue doubtful; wait doubtful; wait cut off; drift unmeasured

    """
  with_tool(() => {
    expect run_command("- -f days", input: three_days) == CommandResult { stdout: figures }
  })
}

test "an undated window gets one row of figures, with a blank date" with scenarios {
  log = """
    time,gate,booth,bay,empty
    06:00,0,0,0,yes
    06:10,20,10,6,
    06:20,40,20,12,
    06:30,999,31,20,
    06:40,55,45,30,
    06:50,60,60,60,yes
    """
  figures = """
    date,trucks,largest_queue,longest_wait_min,booth_held_min,bay_held_min,booth_truck_hours,bay_truck_hours,unclear_truck_hours,notes
    ,35,28,25,10,20,4.67,3.25,2.67,

    """
  with_tool(() => {
    expect run_command("- -f days --from 06:10 --to 06:40 --bay-places 3", input: log)
      == CommandResult { stdout: figures }
  })
}

test "at an exact half second, the days round a wait up where the report may not" with scenarios {
  // The first truck waits for 29.5 s, which the report's floats make a little less.
  log = logs.csv_of(["0,0,0,yes", "12,0,0,", "12,12,12,yes"], [32, 2])
  with_tool(() => {
    expect run_command("- -f text", input: log).stdout.contains("Longest wait: 29 s, truck 1,")
    expect run_command("- -f days", input: log).stdout.contains("\n2027-01-08,12,12,1,")
  })
}

// What the command prints for -f days.
import server/scenarios { CommandResult, run_command }
import ../main { with_tool }
import ./windows { three_days }

test "each date gets a row of figures and notes" with scenarios {
  figures = """
    date,trucks,largest_queue,longest_wait_min,booth_held_min,bay_held_min,booth_truck_hours,bay_truck_hours,unclear_truck_hours,notes
    2027-01-04,130,52,180,120,0,87.00,3.00,0.00,
    2027-01-05,180,52,241,120,0,83.00,284.00,0.00,drift unmeasured
    2027-01-06,91,4,970,0,0,0.00,0.00,59.25,queue doubtful; wait doubtful; wait cut off; drift unmeasured

    """
  with_tool(() => {
    expect run_command("- -f days", input: three_days) == CommandResult { stdout: figures }
  })
}

test "an undated window gets one row of figures, with a blank date" with scenarios {
  log = """
    time,gate,booth,bay,empty
    06:00,0,0,0,yes
    06:10,20,10,6,
    06:20,40,20,12,
    06:30,999,31,20,
    06:40,55,45,30,
    06:50,60,60,60,yes
    """
  figures = """
    date,trucks,largest_queue,longest_wait_min,booth_held_min,bay_held_min,booth_truck_hours,bay_truck_hours,unclear_truck_hours,notes
    ,35,28,25,10,20,4.67,3.25,2.67,

    """
  with_tool(() => {
    expect run_command("- -f days --from 06:10 --to 06:40 --bay-places 3", input: log)
      == CommandResult { stdout: figures }
  })
}

// Crashes, failing disks and output that is lost.

import server/scenarios { check_all_or_nothing, read_file, start_command }
import ./commands { with_tool }
import ./files { at_25_percent, tracked_at_25_percent }

test "whatever fails, the file is the old one or the new one" with scenarios {
  set_time_limit(120s)
  with_tool(() => check_all_or_nothing(each("-p live -o live a=1 stable=3", "-o new a=1")))
}

test "whatever fails, a tracked file is the old one or the new one" with scenarios {
  set_time_limit(120s)
  with_tool(() => {
    scenarios.write_file("live", tracked_at_25_percent())
    check_all_or_nothing("-p live -o live canary=5 stable=95")
  })
}

test "whatever fails while going back, the file is the old one or the new one" with scenarios {
  set_time_limit(120s)
  with_tool(() => {
    scenarios.write_file("live", tracked_at_25_percent())
    check_all_or_nothing("--back-to 1 -p live -o live")
  })
}

test "a report that can't be printed isn't mistaken for a failed save" with scenarios {
  with_tool(() => {
    process = start_command("-p live -o live canary=25 stable=75")
    process.close_output()
    expect process.wait_for_exit(1m) == 4
    expect read_file("live") == at_25_percent()
  })
}

test "a log that can't be printed isn't taken for a whole one" with scenarios {
  with_tool(() => {
    process = start_command("--log live")
    process.close_output()
    expect process.wait_for_exit(1m) == 4
  })
}

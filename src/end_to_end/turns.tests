// Runs that overlap, and so have to take turns.

import server/scenarios { check_concurrent }
import ./commands { with_tool }
import ./files { at_5_percent, tracked_at_25_percent, tracked_at_5_percent }

table Concurrent | arguments: Str {
  grow           | "-p live -o live canary=25 stable=75"
  add_version    | "-p live -o live canary=5 next=5 stable=90"
  preview        | "-p live -o new canary=50 stable=50"
  first          | "-o new a=1"
}

test "two commands at once act as if one ran after the other" (
  first: Concurrent,
  second: Concurrent,
) with scenarios {
  set_time_limit(120s)
  with_tool(() => check_concurrent(first.arguments, second.arguments))
}

// One after the other, the second is refused, so at once just one may succeed.
test "of two changes from one copy, one is refused however they overlap" with scenarios {
  set_time_limit(120s)
  with_tool(() => {
    scenarios.write_file("copy", at_5_percent())
    out = each("live", "new")
    check_concurrent("-p copy -o {out} canary=25 stable=75", "-p copy -o {out} next=1")
  })
}

// The second pair both end with the same owners, so only the steps tell them apart.
test "tracked runs at once lose no step" with scenarios {
  set_time_limit(120s)
  with_tool(() => {
    scenarios.write_file("live", tracked_at_5_percent())
    scenarios.write_file("plain", at_5_percent())
    other = each("-p live -o live next=1", "-p plain -o live canary=25 stable=75")
    check_concurrent("-p live -o live canary=25 stable=75", other)
  })
}

// Step 3 only exists once the other run has made it.
test "going back takes its turn with other runs" with scenarios {
  set_time_limit(120s)
  with_tool(() => {
    scenarios.write_file("live", tracked_at_25_percent())
    check_concurrent(
      "--back-to 1 -p live -o live",
      "-p live -o live {each("--back-to 3", "next=1")}",
    )
  })
}

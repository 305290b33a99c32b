// The command line and the exit codes.
import server/scenarios { run_command, start_command }
import ../main { all_logs, gun, options, with_example }

test "a wrong command line exits with 2" with scenarios {
  with_example(() => {
    expect run_command(
      each(options, all_logs, "{options.replace("2:30", "2.5")} {all_logs}")
    ).exit_code == 2
    expect run_command("--help").stdout.contains("--fastest-pace M:SS")
  })
}

test "an option that's given twice is refused, so that no file is passed over" with scenarios {
  again = each(
    "--checks checks.csv",
    "--entries entries.csv",
    "--course course.csv",
    "--fastest-pace 3:00",
    "{gun} {gun}",
  )
  with_example(() => {
    result = run_command("{options} {again} {all_logs}")
    expect result.exit_code == 2 and result.stdout.is_empty()
    expect result.stderr.contains("{again.cut(' ').0} was given twice")
  })
}

test "an option with no value means the same if it's given twice" with scenarios {
  option = each("--csv", "--legs")
  with_example(() => {
    once = run_command("{options} {option} {all_logs}")
    expect once.exit_code == 0 and run_command("{options} {option} {option} {all_logs}") == once
  })
}

test "a gun that isn't a time is a bad command line" with scenarios {
  value = each("9am", "09:00:00", "2027-01-03 09:00:00", `"2027-02-30 09:00:00"`, `""`, "")
  with_example(() => {
    result = run_command("{options} {all_logs} --gun {value}")
    expect result.exit_code == 2 and result.stdout.is_empty() and result.stderr.contains("--gun")
  })
}

test "--legs is in the help, and takes no value" with scenarios {
  with_example(() => {
    expect run_command("--help").stdout.contains("--legs")
    result = run_command("{options} --legs=5k {all_logs}")
    expect result.exit_code == 2 and result.stdout.is_empty() and result.stderr.contains("--legs")
  })
}

test "a reader that goes away ends the tool with 141" with scenarios {
  with_example(() => {
    process = start_command("{options} {all_logs}")
    process.close_output()
    expect process.wait_for_exit(1m) == 141
  })
}

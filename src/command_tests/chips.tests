// Matching reads to runners by their chips.
import server/scenarios { run_command, write_file }
import ../main {
  all_logs, example_results, example_results_with, options, printed, refusal, with_example,
  with_race, write_log,
}

test "chips that aren't entered are ignored, with a warning" with scenarios {
  with_example(() => {
    write_file("x", "mat,chip,time\n5k,Z9,2027-01-03 09:20:00\n8k,Y8,2027-01-03 09:30:00\n")
    warning = "ignored 2 chips not on the entry list: Y8, Z9"
    expect run_command("{options} x {all_logs} x") == printed(example_results, warns: [warning])
  })
}

test "only the first ten unknown chips are named" with scenarios {
  (extra, count, more) = each(("", 10, ""), ("k", 11, ", ..."))
  with_example(() => {
    rows = "{extra}jihgfedcba".char_list().map(chip => "5k,{chip},2027-01-03 09:20:00\n")
    write_file("x", "mat,chip,time\n{rows.join("")}")
    warning = "ignored {count} chips not on the entry list: a, b, c, d, e, f, g, h, i, j{more}"
    expect run_command("{options} {all_logs} x") == printed(example_results, warns: [warning])
  })
}

test "a chip must match exactly, apart from spaces around it" with scenarios {
  with_example(() => {
    write_file("x", "mat,chip,time\n 8k , F6 ,2027-01-03 09:40:00\n8k,d4,2027-01-03 09:55:00\n")
    flo = "106  Flo Reyes           -        -        -  no start   not read at start"
    expect run_command("{options} {all_logs} x")
      == printed(example_results_with(flo), warns: ["ignored 1 chip not on the entry list: d4"])
  })
}

test "a read of a chip in the wrong case gives its runner no finish" with scenarios {
  with_race(2, [("start", 0), ("finish", 10)], () => {
    write_log("""
      A: start 09:00:00, finish 09:40:00
      B: start 09:00:00
      b: finish 09:45:00
      Z9: finish 09:46:00
      """)
    expect run_command("{options} log.csv")
      == printed(
        [
          "bib  name      net  status     review",
          "101  Ann   0:40:00  finished",
          "102  Bo          -  no finish",
        ],
        warns: ["ignored 2 chips not on the entry list: Z9, b"],
      )
  })
}

test "a chip that's entered twice is refused, even with spaces around it" with scenarios {
  with_race(2, [("start", 0), ("finish", 10)], () => {
    write_file("entries.csv", "bib,name,chip\n101,Ann,A\n102,Bo, A \n")
    write_log("A: start 09:00:00, finish 09:40:00")
    expect run_command("{options} log.csv") == refusal("entries.csv:3: chip A is listed twice")
  })
}

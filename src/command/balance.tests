// The tables that --balance adds.
import server/scenarios { CommandResult, run_command, write_file }
import ../main { with_tool }
import ../sample_logs { gauges, legs, log_of, march }

// A log a day, in March 2026. Each is its legs, separated by " then ", and a leg is its
// rpm, map and oat, a space, and its probes' readings. Each leg is a block longer than the last.
pub fn write_days(probes: Str, days: [Str], first_day: Int = 1) {
  for at, flown in days {
    cells: List<Text> = flown.split_text(" then ").map(leg => leg.replace(" ", ",5000,130,"))
    rows = legs(List.filled_by(cells.size, number => (192 + 32 * number, cells[number])))
    day = first_day + at
    write_file("logs/{day.zero_pad(2)}.csv", log_of(march(day, hour: 6), "{gauges},{probes}", rows))
  }
}

// The whole report has to be the one without --balance, with just these tables added.
pub fn expect_balance(options: Str, exit_code: u8, summary: Str, by_flight: Str? = none) {
  plain = run_command("{options} logs").stdout
  end = plain.find_bytes("\nProblems with the logs") else plain.size
  stdout = plain[..end].replace("\nSuspect probes", "\n{summary}\n\nSuspect probes")
    + (if by_flight is some(text) { "\n{text}\n" } else { "" })
    + plain[end..]
  expect run_command("--balance {options} logs") == CommandResult { exit_code, stdout }
}

test "a head's drift shows in the balance, though a warming season hides its trend" with scenarios {
  with_tool(() => {
    write_days("cht1,cht2,cht3,cht4", [
      "2400,23,5 164,174,169,159",
      "2400,23,10 168,178,173,163",
      "2400,23,15 172,182,177,167",
      "2400,23,20 176,186,181,171",
      "2400,23,25 180,190,185,175",
      "2400,23,30 184,194,209,179",
      "2400,23,35 188,198,213,183",
      "2400,23,40 192,202,217,187",
    ])

    summary = """
      Balance
        probe  state   departure  compared  as of       baseline from
        cht1   even         +0.0    5 of 8  2026-03-08  2026-03-01
        cht2   even         +0.0    5 of 8  2026-03-08  2026-03-01
        cht3   uneven      +20.0    5 of 8  2026-03-08  2026-03-01
        cht4   even         +0.0    5 of 8  2026-03-08  2026-03-01
      """
    by_flight = """
      Balance by flight
        flight                cht1  cht2   cht3  cht4
        2026-03-01T06:00:00Z     -     -      -     -
        2026-03-02T06:00:00Z     -     -      -     -
        2026-03-03T06:00:00Z     -     -      -     -
        2026-03-04T06:00:00Z  +0.0  +0.0   +0.0  +0.0
        2026-03-05T06:00:00Z  +0.0  +0.0   +0.0  +0.0
        2026-03-06T06:00:00Z  +0.0  +0.0  +20.0  +0.0
        2026-03-07T06:00:00Z  +0.0  +0.0  +20.0  +0.0
        2026-03-08T06:00:00Z  +0.0  +0.0  +20.0  +0.0
      """
    expect_balance("--flights --limits heads.csv", 1, summary, by_flight)
  })
}

test "exhausts that are leaned together are shared, unless one moves half a threshold more"
    with scenarios {
  with_tool(() => {
    write_days("cht1,cht2,egt1,egt2,egt3,egt4", [
      "2400,23,20 180,185,750,770,740,760.0",
      "2400,23,20 180,185,750,770,740,760.0",
      "2400,23,20 180,185,750,770,740,760.0",
      "2400,23,20 180,185,750,770,740,760.0",
      "2400,23,20 180,185,750,770,740,760.0",
      "2400,23,20 180,185,780,800,770,802.5",
      "2400,23,20 180,185,780,800,770,802.5",
      "2400,23,20 180,185,780,800,770,802.5",
    ])

    summary = """
      Balance
        probe  state   departure  compared  as of       baseline from
        egt1   shared       +0.0    5 of 8  2026-03-08  2026-03-01
        egt2   shared       +0.0    5 of 8  2026-03-08  2026-03-01
        egt3   shared       +0.0    5 of 8  2026-03-08  2026-03-01
        egt4   even        +12.5    5 of 8  2026-03-08  2026-03-01
      """
    expect_balance("--limits heads.csv", 1, summary)
  })
}

test "an uneven head doesn't move the level, so a second one shows too" with scenarios {
  with_tool(() => {
    write_days("cht1,cht2,cht3,cht4", [
      "2400,23,20 180,190,185,175",
      "2400,23,20 180,190,185,175",
      "2400,23,20 180,190,185,175",
      "2400,23,20 180,190,185,175",
      "2400,23,20 180,190,185,175",
      "2400,23,20 180,190,205,175",
      "2400,23,20 180,190,205,175",
      "2400,23,20 180,190,205,175",
      "2400,23,20 170,190,205,175",
      "2400,23,20 170,190,205,175",
      "2400,23,20 170,190,205,175",
    ])

    summary = """
      Balance
        probe  state   departure  compared  as of       baseline from
        cht1   uneven      -10.0   8 of 11  2026-03-11  2026-03-01
        cht2   even         +0.0   8 of 11  2026-03-11  2026-03-01
        cht3   uneven      +20.0   8 of 11  2026-03-11  2026-03-01
        cht4   even         +0.0   8 of 11  2026-03-11  2026-03-01
      """
    by_flight = """
      Balance by flight
        flight                 cht1  cht2   cht3  cht4
        2026-03-01T06:00:00Z      -     -      -     -
        2026-03-02T06:00:00Z      -     -      -     -
        2026-03-03T06:00:00Z      -     -      -     -
        2026-03-04T06:00:00Z   +0.0  +0.0   +0.0  +0.0
        2026-03-05T06:00:00Z   +0.0  +0.0   +0.0  +0.0
        2026-03-06T06:00:00Z   +0.0  +0.0  +20.0  +0.0
        2026-03-07T06:00:00Z   +0.0  +0.0  +20.0  +0.0
        2026-03-08T06:00:00Z   +0.0  +0.0  +20.0  +0.0
        2026-03-09T06:00:00Z  -10.0  +0.0  +20.0  +0.0
        2026-03-10T06:00:00Z  -10.0  +0.0  +20.0  +0.0
        2026-03-11T06:00:00Z  -10.0  +0.0  +20.0  +0.0
      """
    expect_balance("--flights --limits heads.csv", 1, summary, by_flight)
  })
}

test "a faulty or missing probe takes no part, and nor do two that are left" with scenarios {
  with_tool(() => {
    write_days("cht1,cht2,cht3,egt1,egt2,egt3,egt4", [
      "2400,23,20 180,190,185,750,770,740,760",
      "2400,23,20 180,190,185,750,770,740,760",
      "2400,23,20 180,190,185,750,770,740,760",
      "2400,23,20 180,190,185,750,770,740,760",
      "2400,23,20 180,190,185,750,770,740,760",
      "2400,23,20 180,,185,750,770,765,760",
      "2400,23,20 180,190,185,0,770,765,760",
    ])
    write_days(
      "cht1,cht2,cht3,egt1,egt2,egt3",
      ["2400,23,20 180,190,185,750,770,765"],
      first_day: 8,
    )

    summary = """
      Balance
        probe  state    departure  compared  as of       baseline from
        cht1   even          +0.0    4 of 7  2026-03-08  2026-03-01
        cht2   suspect       +0.0    4 of 7  2026-03-08  2026-03-01
        cht3   even          +0.0    4 of 7  2026-03-08  2026-03-01
        egt1   suspect       +0.0    4 of 7  2026-03-08  2026-03-01
        egt2   even          +0.0    5 of 8  2026-03-08  2026-03-01
        egt3   uneven       +25.0    5 of 8  2026-03-08  2026-03-01
        egt4   suspect       +0.0    4 of 7  2026-03-07  2026-03-01
      """
    by_flight = """
      Balance by flight
        flight                cht1  cht2  cht3  egt1  egt2   egt3  egt4
        2026-03-01T06:00:00Z     -     -     -     -     -      -     -
        2026-03-02T06:00:00Z     -     -     -     -     -      -     -
        2026-03-03T06:00:00Z     -     -     -     -     -      -     -
        2026-03-04T06:00:00Z  +0.0  +0.0  +0.0  +0.0  +0.0   +0.0  +0.0
        2026-03-05T06:00:00Z  +0.0  +0.0  +0.0  +0.0  +0.0   +0.0  +0.0
        2026-03-06T06:00:00Z     -     -     -  +0.0  +0.0  +25.0  +0.0
        2026-03-07T06:00:00Z  +0.0  +0.0  +0.0     -  +0.0  +25.0  +0.0
        2026-03-08T06:00:00Z  +0.0  +0.0  +0.0  +0.0  +0.0  +25.0     -
      """
    expect_balance("--flights --limits heads.csv", 1, summary, by_flight)
  })
}

test "the balance goes by the longest cruise's power, at any outside temperature" with scenarios {
  with_tool(() => {
    write_days("cht1,cht2,cht3", [
      "2400,23,20 180,190,185",
      "2400,23,20 180,190,185",
      "2400,23,20 180,190,185",
      "2450,24,35 195,205,202",
      "2451,23,20 180,190,200",
      "2400,21.99,20 180,190,200",
      "2200,23,20 180,190,215 then 2400,23,20 180,190,189",
      "2400,23,20 180,190,188",
    ])

    summary = """
      Balance
        probe  state  departure  compared  as of       baseline from
        cht1   even        +0.0    3 of 8  2026-03-08  2026-03-01
        cht2   even        +0.0    3 of 8  2026-03-08  2026-03-01
        cht3   even        +3.0    3 of 8  2026-03-08  2026-03-01
      """
    by_flight = """
      Balance by flight
        flight                cht1  cht2  cht3
        2026-03-01T06:00:00Z     -     -     -
        2026-03-02T06:00:00Z     -     -     -
        2026-03-03T06:00:00Z     -     -     -
        2026-03-04T06:00:00Z  +0.0  +0.0  +2.0
        2026-03-05T06:00:00Z     -     -     -
        2026-03-06T06:00:00Z     -     -     -
        2026-03-07T06:00:00Z  +0.0  +0.0  +4.0
        2026-03-08T06:00:00Z  +0.0  +0.0  +3.0
      """
    expect_balance("--flights --limits heads.csv", 0, summary, by_flight)
  })
}

test "two heads and two exhausts have no balance" with scenarios {
  with_tool(() => {
    write_days("cht1,cht2,egt1,egt2,fuel_flow", ["2400,23,20 180,190,750,770,50"])

    summary = "Balance: none"
    by_flight = "Balance by flight: none"
    expect_balance("--flights --limits heads.csv", 0, summary, by_flight)
  })
}

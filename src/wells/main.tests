// These tests run the real main on a simulated machine.
import server/scenarios { CommandResult, run_command, start_command }

const small_week = """
  \{"results_date": "2027-03-01", "max_plates": 1,
   "panels": [\{"name": "wheat", "rows": 2, "columns": 4, "controls": ["A1", "B4"],
     "reagent_wells": 50, "plate_cost": 2000, "well_cost": 1.50}],
   "customers": [\{"name": "Ann"}, \{"name": "Bo", "max_samples": 9}],
   "orders": [
     \{"id": "a", "customer": "Ann", "panels": ["wheat"], "deadline": "2027-03-02",
      "families": [\{"parents": ["m", "f"], "offspring": ["x", "y"]}]},
     \{"id": "b", "customer": "Bo", "panels": ["wheat"], "deadline": "2027-02-01",
      "is_rerun": true, "samples": ["x"]},
     \{"id": "c", "customer": "Bo", "panels": ["wheat"], "deadline": "2027-03-07",
      "samples": ["u", "v"]}]}
  """

fn with_tool(scene: fn()) {
  scenarios.run(main, autostart: false, files: [("week.json", small_week)], scene)
}

test "a plan is printed for people" with scenarios {
  expected = """
    Results on 2027-03-01: 1 plate, costing 2,010.50

    Running    Customer  Samples  Deadline           Panel
    a          Ann             4  2027-03-02         wheat
    b (rerun)  Bo              1  2027-02-01 MISSED  wheat

    Deferred  Customer  Samples  Deadline           Because
    c         Bo              2  2027-03-07 MISSED  there isn't enough room left on this week's plates

    Paid by     Share  For
    Ann      1,341.33  4 on wheat (1,608.40), less 267.07 for reruns
    The lab    669.17  reruns

    Plate 1: wheat, 1 well empty
       1      2   3  4
    A  [ctl]  f*  y  .
    B  m*     x   x  [ctl]
    Down each column: a in B1-A3, b in B3 (* is a parent)

    """

  with_tool(() => {
    expect run_command("week.json") == CommandResult { stdout: expected }
    expect run_command("", input: small_week) == CommandResult { stdout: expected }
  })
}

test "the plate maps are printed as CSV" with scenarios {
  expected = """
    plate,panel,well,holds,order,sample
    1,wheat,A1,control,,
    1,wheat,B1,parent,a,"m,1"
    1,wheat,A2,parent,a,f
    1,wheat,B2,offspring,a,x
    1,wheat,A3,offspring,a,y
    1,wheat,B3,single,b,x
    1,wheat,A4,empty,,
    1,wheat,B4,control,,

    """

  with_tool(() => {
    expect run_command("--format csv", input: small_week.replace(`"m"`, `"m,1"`))
      == CommandResult { stdout: expected }
  })
}

test "the whole plan is printed as JSON" with scenarios {
  expected = """
    \{"results_date":"2027-03-01",
    "scheduled":[
    \{"order":"a","customer":"Ann","is_rerun":false,"is_rush":false,"samples":4,
    "deadline":"2027-03-02","misses_deadline":false,"panel":"wheat","is_part":false},
    \{"order":"b","customer":"Bo","is_rerun":true,"is_rush":false,"samples":1,
    "deadline":"2027-02-01","misses_deadline":true,"panel":"wheat","is_part":false}],
    "deferred":[
    \{"order":"c","customer":"Bo","is_rerun":false,"is_rush":false,"samples":2,
    "deadline":"2027-03-07","misses_deadline":true,"reason":"no_plates","is_part":false}],
    "costs":\{"total":2010.50,"lab_share":669.17,"bills":[
    \{"customer":"Ann","total":1341.33,"charges":[\{"panel":"wheat","samples":4,"amount":1608.40}],
    "rebate":267.07},
    \{"customer":"Bo","total":0.00,"charges":[],"rebate":0.00}]},
    "plates":[\{"number":1,"panel":"wheat","wells":[
    \{"well":"A1","holds":"control"},
    \{"well":"B1","holds":"parent","order":"a","sample":"m"},
    \{"well":"A2","holds":"parent","order":"a","sample":"f"},
    \{"well":"B2","holds":"offspring","order":"a","sample":"x"},
    \{"well":"A3","holds":"offspring","order":"a","sample":"y"},
    \{"well":"B3","holds":"single","order":"b","sample":"x"},
    \{"well":"A4","holds":"empty"},
    \{"well":"B4","holds":"control"}]}]}
    """

  with_tool(() => {
    expect run_command("week.json --format json")
      == CommandResult { stdout: expected.replace("\n", "") + "\n" }
  })
}

test "next week's request is printed, and is accepted as it stands" with scenarios {
  with_tool(() => {
    next = run_command("week.json --format next")
    expect next.exit_code == 0 and next.stderr == ""
    expect json.decode_strict<Request>(next.stdout)
      == wells.next_request(json.decode_strict<Request>(small_week))
    expect run_command("", input: next.stdout).stdout
      .starts_with("Results on 2027-03-08: 1 plate, costing 2,006.00\n")
  })
}

test "a rush order is read, printed and carried forward" with scenarios {
  with_tool(() => {
    input = small_week.replace(`"id": "c",`, `"id": "c", "is_rush": true,`)
    expect run_command("", input: input).stdout
      .contains("\nc (rush)   Bo              2  2027-03-07         wheat\n")
    expect run_command("--format json", input: input).stdout
      .contains(`"order":"c","customer":"Bo","is_rerun":false,"is_rush":true,`)

    closed = input.replace(`"max_plates": 1`, `"max_plates": 0`)
    next = run_command("--format next", input: closed).stdout
    expect run_command("", input: next).stdout.contains("\nc (rush) ")
  })
}

test "a week with no next one is still planned" with scenarios {
  with_tool(() => {
    input = small_week.replace("2027-03-01", "9999-12-31")
    expect run_command("", input: input).exit_code == 0
    expect run_command("--format next", input: input) == CommandResult {
      exit_code: 1,
      stderr: "wells: results_date is too late for there to be a next week\n",
    }
  })
}

// Returns the complaint about the small week, after one change to its text.
fn complaint(before: Str, after: Str) -> Text {
  outcome = run_command("", input: small_week.replace(before, after))
  expect outcome.exit_code == 1 and outcome.stdout == ""
  outcome.stderr
}

test "a faulty request is refused, with its place" with scenarios {
  with_tool(() => {
    expect complaint(`"B4"`, `"B5"`) == "wells: panel wheat has no well \"B5\"\n"
    expect complaint("max_samples", "max_sample")
      .contains(`"customers[1]": line 4: max_sample isn't allowed`)
    expect complaint("1.50", "-1").contains(`"panels[0].well_cost": can't be negative`)
    expect complaint("1.50", "1.505").contains("panels[0].well_cost")
    expect complaint("2027-03-07", "2027-02-30").contains("orders[2].deadline")
    expect complaint(`"u"`, each(`" "`, `"u\n"`)).contains("orders[2].samples[0]")
  })
}

test "a missing file, and help" with scenarios {
  with_tool(() => {
    expect run_command("x")
      == CommandResult { exit_code: 2, stderr: "wells: \"x\": no such file or folder\n" }
    expect run_command("--help").stdout.contains("usage")
  })
}

test "an unknown format gets no plan" with scenarios {
  with_tool(() => {
    expect run_command("week.json --format xml") == CommandResult {
      exit_code: 2,
      stderr: "wells: --format has to be one of text, json, csv, next (see --help)\n",
    }
  })
}

test "damaged input is planned or refused, and never panics" (position: u16, new_byte: u8?) {
  var input = copy small_week.bytes
  index = Int(position) % input.size
  if new_byte is some(byte) { input[index] = byte } else { input.truncate(index) }
  given = json.decode_strict<Request>(input) catch _ { return }
  planned = wells.plan_week(given) catch _ { return }
  expect wells.report_text(planned).starts_with("Results on")
}

test "a reader that goes away ends the tool with 141" with scenarios {
  with_tool(() => {
    process = start_command("week.json")
    process.close_output()
    expect process.wait_for_exit(1m) == 141
  })
}

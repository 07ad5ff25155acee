// These tests run the real main on a simulated machine.
import server/scenarios { CommandResult, run_command, write_file }

const inn = `
  {
    "name": "Inn",
    "rooms": [{"name": "Hall", "area": 100}],
    "furniture": {"round_table": 1, "chair": 10},
    "linen": {"white": {"round_cloth": 1}},
    "staff": {"porters": 2, "servers": 1, "bartenders": 0}
  }
  `

fn with_tool(scene: fn()) {
  files: [(Str, [u8])] = [("hotel", inn)]
  scenarios.run(main, autostart: false, files: files, scene)
}

// Runs the program on one lunch, which has these fields besides its name, hours and seating.
fn run_lunch(fields: Str, options: Str = "") -> CommandResult {
  lunch = `{"name": "Lunch", "start": "12:00", "end": "14:00", "seating": "rounds", ` + fields + "}"
  write_file("orders", "\{\"date\": \"2027-06-12\", \"functions\": [\n{lunch}\n]}")
  run_command("hotel orders {options}")
}

test "--sheet chooses a sheet" with scenarios {
  with_tool(() => {
    result = run_lunch(`"room": "Hall", "guests": 1`, "--sheet manager")
    expect result.exit_code == 0
    expect result.stdout.starts_with("MANAGER SHEET: Inn, Saturday 2027-06-12\n")
    expect result.stdout.ends_with("12:00 to 14:00  Lunch  Hall  1 guest\n")
  })
}

const example_hotel: [u8] = embed "../example/hotel.json"
const example_orders: [u8] = embed "../example/orders.json"
const example_sheets: [u8] = embed "../example/sheets.txt"

// A thorough run also damages these files, to look for a panic.
test "the example's files give the example's sheets" with scenarios {
  files: [(Str, [u8])] = [("hotel", example_hotel), ("orders", example_orders)]
  scenarios.run(main, autostart: false, files: files, () => {
    expect run_command("hotel orders")
      == CommandResult { exit_code: 0, stdout: example_sheets.utf8_lossy() }
  })
}

fn mistake(message: Str) -> CommandResult {
  CommandResult { exit_code: 1, stderr: "banquet: {message}\n" }
}

test "a mistake names the file and the place, and no sheet is printed" with scenarios {
  with_tool(() => {
    expect run_lunch(`"room": "Attic", "guests": 1`)
      == mistake(`orders: Lunch: no room is called "Attic" (try Hall)`)
    expect run_lunch(`"room": "Hall", "guests": 0`)
      == mistake(`orders: line 2: "functions[0].guests": must be 1 to 1000000000`)
    expect run_lunch(`"room": "Hall", "guests": 1, "section": ["A"]`) == mistake(
      `orders: "functions[0]": line 2: section isn't allowed here. Did you mean sections?`
    )
    expect run_lunch(`"room": "Hall", "guests": 1, "linen": " "`)
      == mistake(`orders: line 2: "functions[0].linen": must be one line of text, and not blank`)
    expect run_command("orders hotel")
      == mistake("orders: line 1: the name at column 2 isn't allowed here")
  })
}

test "a diet that's listed twice is refused, so that neither number is lost" with scenarios {
  with_tool(() => {
    special = `"special": {"vegan": 1, "vegan": 2}`
    meal = `{"menu": "Pie", "style": "plated", "serve": "12:00", ` + special + "}"
    expect run_lunch(`"room": "Hall", "guests": 9, "meal": ` + meal)
      == mistake(`orders: "functions[0].meal.special.*, line 2": appears twice`)
  })
}

// Runs the program on these functions in the example's hotel.
fn run_functions(functions: Str, options: Str = "") -> CommandResult {
  write_file("hotel", example_hotel)
  write_file("orders", `{"date": "2027-06-12", "functions": [` + functions + "]}")
  run_command("hotel orders {options}")
}

test "a double booking of one minute stops the sheets" with scenarios {
  with_tool(() => {
    result = run_functions(`
      {"name": "Gala", "room": "Grand Ballroom",
        "start": "18:00", "end": "23:00", "guests": 200, "seating": "rounds"},
      {"name": "Briefing", "room": "Grand Ballroom", "sections": ["C"],
        "start": "17:00", "end": "18:01", "guests": 20, "seating": "theatre"}
      `)
    expect result == mistake(
      "orders: double booking: Briefing (Grand Ballroom C), 17:00 to 18:01, "
        + "and Gala (Grand Ballroom), 18:00 to 23:00"
    )
  })
}

test "sections that aren't side by side stop the sheets" with scenarios {
  with_tool(() => {
    result = run_functions(`
      {"name": "Fair", "room": "Grand Ballroom", "sections": ["A", "C"],
        "start": "10:00", "end": "16:00", "guests": 100, "seating": "reception"}
      `)
    expect result == mistake("orders: Fair: sections A and C aren't side by side")
  })
}

test "an unknown sheet is a wrong command line, and no sheet is printed" with scenarios {
  with_tool(() => {
    talk = `
      {"name": "Talk", "room": "Garden Room",
        "start": "10:00", "end": "11:00", "guests": 40, "seating": "theatre"}
      `
    result = run_functions(talk, "--sheet spa")
    expect result.exit_code == 2 and result.stdout == "" and result.stderr.contains("--sheet")
  })
}

test "a wrong command line or a missing file exits with 2" with scenarios {
  with_tool(() => {
    expect run_command("hotel none")
      == CommandResult { exit_code: 2, stderr: "banquet: \"none\": no such file or folder\n" }
    expect run_command("hotel").exit_code == 2
    expect run_lunch(`"room": "Hall", "guests": 1`, "--sheet spa").exit_code == 2
  })
}

test "--crews names a crew for each job, and lists each crew's work" with scenarios {
  with_tool(() => {
    result = run_lunch(`"room": "Hall", "guests": 1`, "--crews")
    expect result.exit_code == 0
    expect result.stdout.contains("14:00  Clear Hall, after Lunch (crew 1, by 14:03)\n")
    expect result.stdout.contains("\nCrew 1: 11:27 to 14:03, 6 minutes of work\n")
  })
}

test "only --crews refuses a hotel with too few porters for a crew" with scenarios {
  with_tool(() => {
    write_file("hotel", inn.replace(`"porters": 2`, `"porters": 1`))
    refusal = mistake("hotel: too few porters for --crews: a crew is 2, and the hotel has 1")
    expect run_lunch(`"room": "Hall", "guests": 1`, "--crews --sheet kitchen") == refusal
    expect run_lunch(`"room": "Attic", "guests": 1`, "--crews") == refusal
    expect run_lunch(`"room": "Hall", "guests": 1`).exit_code == 0
  })
}

test "a ready_by is written like the other times, and can't be after the start" with scenarios {
  with_tool(() => {
    expect run_lunch(`"room": "Hall", "guests": 1, "ready_by": "9:05"`).stdout
      .contains(" Wanted by 09:05\n")
    expect run_lunch(`"room": "Hall", "guests": 1, "ready_by": "12:01"`, "--sheet kitchen")
      == mistake("orders: Lunch: ready_by is 12:01, which is after it starts at 12:00")
    expect run_lunch(`"room": "Hall", "guests": 1, "ready_by": "noon"`) == mistake(
      `orders: line 2: "functions[0].ready_by": `
        + "must be a time such as 18:30, or 01:00+1 for after midnight"
    )
  })
}

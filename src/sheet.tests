test "entries are in order of time, and line up across midnight" {
  entries: List<Entry> = [
    Entry { at: 1500, heading: "Close" },
    Entry { at: 600, heading: "Open", details: ["2 keys"] },
    Entry { at: 600, heading: "Greet" },
  ]

  expect render("Door", [timeline("Jobs", entries), timeline("Extra", [])]) == """
    Door
    ====

    Jobs
    ----
    10:00    Open
               2 keys
    10:00    Greet
    01:00+1  Close

    Extra
    -----
    None.

    """
}

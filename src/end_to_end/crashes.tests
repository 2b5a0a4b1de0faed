// What survives a kill, a power cut or a failing disk.
import server/scenarios {
  CommandResult, becomes_true, check_all_or_nothing, main_host, run_command, start_command,
}
import ../main {
  declarations, exchange, kept_deal, printed, run_lines, terms, whole_deal, with_machine,
  with_store,
}

fn run_deals_and_a_declaration() -> CommandResult {
  run_lines(whole_deal("ann", "grant {terms("a", "europe")}") + ["use cards"] + exchange())
}

fn check_listing_survives_power_cut() {
  listing = each("deals s", "list s", "trees s")
  listed = run_command(listing)
  expect listed.exit_code == 0
  main_host().power_loss()
  expect run_command(listing) == listed
}

test "through a kill, a power cut or a failing disk, a deal is signed whole or not at all"
    with scenarios {
  set_time_limit(120s)
  with_store(() => {
    expect run_lines(whole_deal("ann", "grant {terms("a", "europe")}")).exit_code == 0
    check_all_or_nothing("run s", input: exchange().join("\n"), reads: ["list s", "deals s"])
  })
}

test "whatever fails, each deal that was reported as signed is still there" with scenarios {
  set_time_limit(120s)
  script = whole_deal("ann", "grant {terms("a", "europe")}") + exchange()
  with_store(() => {
    var reported = ""
    simulate(() => { reported = run_lines(script).stdout })
    main_host().power_loss()

    deals = run_command("deals s")
    expect deals.exit_code == 0
    for deal in ["ann", "swap"] {
      if reported.contains("{deal}: signed") { expect deals.stdout.lines().has(deal) }
    }
  })
}

test "a deal that's listed after a kill survives a power cut" with scenarios {
  with_store(() => {
    simulate(replay: "crash(Disk.sync, 2)", () => { _ = run_lines(["ann: begin", "ann: commit"]) })
    listed = run_command("deals s")
    expect listed == printed(0, ["ann"])
    main_host().power_loss()
    expect run_command("deals s") == listed
  })
}

test "however a run is stopped, a power cut changes nothing that's been listed since"
    with scenarios {
  set_time_limit(120s)
  with_store(() => {
    simulate(except: [:error], () => { _ = run_deals_and_a_declaration() })
    check_listing_survives_power_cut()
  })
}

test "a listing after a failed write is safe, unless the run couldn't undo it" with scenarios {
  set_time_limit(120s)
  with_store(() => {
    result = simulate(only: [:error], () => run_deals_and_a_declaration())
    if result.stderr.contains("may or may not have been saved") {
      expect run_command("run s").exit_code == 0
    }

    check_listing_survives_power_cut()
  })
}

test "whatever has failed, the next run makes what's listed safe from a power cut" with scenarios {
  set_time_limit(120s)
  with_store(() => {
    simulate(() => { _ = run_deals_and_a_declaration() })
    expect run_command("run s").exit_code == 0
    check_listing_survives_power_cut()
  })
}

test "the next run saves a deal whose write could be neither synced nor undone" with scenarios {
  faults = "error(Disk.sync, 2, failed(other)), error(Disk.truncate_and_reopen, 2, failed(other))"
  with_store(() => {
    // The power is cut after the next run, and not before it.
    result = simulate(except: [:power_loss], replay: faults, () => run_deals_and_a_declaration())
    expect result.exit_code == 3 and result.stderr.ends_with("may or may not have been saved\n")
    expect run_command("run s").exit_code == 0
    main_host().power_loss()
    expect run_command("deals s") == printed(0, ["ann"])
  })
}

test "a deal that can't be saved isn't reported as signed" with scenarios {
  with_store(() => {
    process = start_command("run s")
    process.type_text("ann: begin\nann: grant {terms("a", "europe")}\n")
    expect becomes_true(1s, () => process.stdout() == "ann: accepted grant a\n")
    main_host().set_disk_fault(each(:error, :full))
    process.type_text("ann: commit\n")
    expect process.wait_for_exit(5s) == 3
    expect process.stdout() == "ann: accepted grant a\n"
    expect process.stderr().contains("rights: a write to the store failed: ")
  })
}

test "whatever fails while a store is made and filled, it isn't taken for a damaged one"
    with scenarios {
  set_time_limit(120s)
  script = declarations + whole_deal("ann", "grant {terms("a", "europe")}")
  with_machine(() => {
    simulate(() => { _ = run_lines(script) })
    if each(true, false) { expect run_command("run s").exit_code == 0 }
    main_host().power_loss()

    expect run_lines(script).stdout.lines().any(line => {
      line == "ann: signed" or line == "ann: refused: a deal of this name is already signed"
    })

    expect run_command("list s") == printed(0, ["{terms("a", "europe")}"])
  })
}

test "through a kill, a power cut or a failing disk, a line changes a kept deal whole or not at all"
    with scenarios {
  set_time_limit(120s)
  line = each("ann: commit", "ann: abort", "bob: resume", "ann: end a", "ann: end nothing")
  with_store(() => {
    _ = run_lines(kept_deal("ann", "grant {terms("a", "europe")}") + kept_deal("bob", "end b"))
    check_all_or_nothing("run s", input: line, reads: ["drafts s", "list s", "deals s"])
  })
}

test "whatever fails, all that was reported about kept deals still holds" with scenarios {
  set_time_limit(120s)
  script = kept_deal("ann", "grant {terms("a", "spain")}")
    + ["bob: begin", "bob: grant {terms("b", "japan")}", "bob: grant {terms("c", "spain")}"]
    + ["bob: commit", "bob: keep", "ann: commit", "cat: begin", "cat: keep", "cat: abort"]
  with_store(() => {
    var reported = ""
    simulate(() => { reported = run_lines(script).stdout })
    main_host().power_loss()

    rivals = run_lines(whole_deal("rival", "grant {terms("r", "japan")}"))
    expect rivals.exit_code is 0 | 1
    drafts = run_command("drafts s").stdout
    signed = run_command("deals s").stdout.lines().map(deal => Text(deal))
    if reported.contains("ann: accepted") {
      expect signed.has("ann") != drafts.contains("ann: accepted grant exclusive a")
    }

    if reported.contains("ann: signed") { expect signed.has("ann") }
    if reported.contains("bob: kept") { expect rivals.stdout.contains("rival: waits for bob") }
    if reported.contains("cat: aborted") { expect not drafts.contains("cat") }

    // Once ann is signed, bob's queued commit is skipped, wherever the run stopped.
    expect not signed.has("bob")
    if signed.has("ann") {
      expect drafts.contains("bob: refused")
      expect run_lines(["bob: commit"]) == printed(1, ["bob: skipped commit"])
    }
  })
}

test "a deal isn't reported as kept while a full disk leaves that open to a power cut"
    with scenarios {
  with_store(() => {
    simulate(replay: "crash(Disk.sync, 2)", () => { _ = run_lines(["ann: begin", "ann: keep"]) })
    main_host().set_disk_fault(:full)
    result = run_lines(["ann: keep"])
    expect result.exit_code == 3 and result.stdout == ""

    main_host().set_disk_fault(:ok)
    expect run_lines(["ann: keep"]) == printed(0, ["ann: kept"])
    main_host().power_loss()
    expect run_command("drafts s") == printed(0, ["ann: open"])
  })
}

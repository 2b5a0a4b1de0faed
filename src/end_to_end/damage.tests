// A store whose files were cut, changed or lost.
import server/scenarios { CommandResult, read_file_bytes, remove_file, run_command, write_file }
import ../main {
  example, exchange, printed, run_lines, terms, whole_deal, with_machine, with_store,
}

// Runs a test's commands on a machine whose store `s` has the example's ten records.
fn with_example_store(scene: fn(List<u8>)) {
  with_machine(() => {
    expect run_command("run s", input: example).exit_code == 1
    scene(read_file_bytes("s/deals.0") else panic("the store has a log"))
  })
}

fn lost_records(found: Int) -> CommandResult {
  printed(3, [], error: "the store is damaged: its log has only {found} of its 10 records")
}

// Leaves the file as it is, cuts it, empties it or removes it.
fn damage_somehow(path: Str) {
  contents = read_file_bytes(path) else panic("the store has this file")
  size: Int? = each(contents.size, min(300, contents.size / 2), 0, none)
  if size is some(end) { write_file(path, contents[..end]) } else { remove_file(path) }
}

test "a damaged log is refused, and isn't read as having fewer licenses" with scenarios {
  with_store(() => {
    expect run_lines(
      whole_deal("first-deal", "grant {terms("a", "europe")}") + exchange()
    ).exit_code == 0
    var log = read_file_bytes("s/deals.0") else panic("the store has a log")
    at = log.find_bytes("first-deal") else panic("the log names the deal")
    log[at] = 'F'
    write_file("s/deals.0", log)

    result = run_command(each("list s", "run s"))
    expect result.exit_code == 3 and result.stdout == "" and result.stderr.contains("damaged")
  })
}

test "a log that has lost its end is refused, and is left as it is" with scenarios {
  with_example_store(log => {
    cut = log[..300]
    damaged = each(copy cut, cut + List.filled(log.size - cut.size, u8(0)))
    write_file("s/deals.0", damaged)

    expect run_command(each("deals s", "list s", "trees s", "drafts s")) == lost_records(6)
    expect run_lines(whole_deal("rival", "grant {terms("b", "germany")}")) == lost_records(6)
    expect read_file_bytes("s/deals.0") == damaged
  })
}

test "a store that has lost its whole log isn't taken for a new one" with scenarios {
  with_example_store(_ => {
    for file in ["s/deals.0", "s/deals.1"] { remove_file(file) }
    expect run_command(each("deals s", "run s")) == lost_records(0)
  })
}

test "an unfinished copy that lacks the tally too is refused" with scenarios {
  with_example_store(log => {
    write_file("s/deals.0", log[..300])
    remove_file("s/tally")
    named = each("its tally", "deals.1")
    if named == "deals.1" { remove_file("s/deals.1") }

    refusal = printed(3, [], error: "the store is damaged: {named} is missing")

    for command in ["run s", "deals s"] { expect run_command(command) == refusal }
  })
}

test "a log that has lost its end and its tally is left as it is" with scenarios {
  with_example_store(log => {
    write_file("s/deals.0", log[..300])
    remove_file("s/tally")
    expect run_command("run s").exit_code == 3
    expect read_file_bytes("s/deals.0") == log[..300]
  })
}

test "a store that lacks one of the log's files says which, and keeps its deals" with scenarios {
  with_example_store(_ => {
    remove_file("s/deals.1")
    expect run_command(each("deals s", "run s"))
      == printed(3, [], error: "the store is damaged: deals.1 is missing")

    write_file("s/deals.1", "")
    expect run_command("run s").exit_code == 0
    expect run_command("deals s") == printed(0, ["agent", "buyback", "retry"])
  })
}

test "whichever files are damaged, a run refuses what a listing does, and changes none of them"
    with scenarios {
  files = ["s/deals.0", "s/deals.1", "s/tally"]
  with_example_store(_ => {
    for file in files { damage_somehow(file) }
    before = files.map(file => read_file_bytes(file))

    listed = run_command("deals s")
    ran = run_command("run s")
    expect (ran.exit_code == 3) == listed.stderr.contains("damaged")
    if ran.exit_code == 3 { expect files.map(file => read_file_bytes(file)) == before }
  })
}

test "emptying the tally accepts the loss" with scenarios {
  with_example_store(log => {
    write_file("s/deals.0", log[..log.find_bytes("retry") else panic("the log names the deal")])
    expect run_command("deals s") == lost_records(9)

    write_file("s/tally", "")
    expect run_command("run s").exit_code == 0
    expect run_command("deals s") == printed(0, ["agent", "buyback"])
  })
}

test "a run brings a tally that a crash left behind up to date" with scenarios {
  with_example_store(log => {
    write_file("s/tally", [0, 0])
    expect run_command("run s") == printed(0, [])
    write_file("s/deals.0", log[..300])
    expect run_command("deals s") == lost_records(6)
  })
}

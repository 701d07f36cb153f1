// What `collect --keep-missing` keeps, and what it can't.
import server/scenarios { CommandResult, read_file, run_command, write_file }
import /src/helpers { save_graph }
import /src/main { collected, nothing_kept, pack, pack_library, saved, translated, with_tool }
import /test/model { Sketch, SmallId }

test "--keep-missing keeps an id through later collections, until one is without it"
    with scenarios {
  with_tool(() => {
    listed = """
      10: 30 40 | Aspirin after stroke
      20: 88 | Abandoned author list
      30: 18446744073709551615 0 | Okafor N, Lindqvist E
      40: 10 99 35 99 | Citations
      50: 50 20 | Abandoned abstract
      """
    expect pack(listed) == CommandResult {}
    write_file("roots", "77\n10\n")
    report = """
      missing record 77: a root
      missing record 18446744073709551615: referred to by record 30 (now 2)
      missing record 0: referred to by record 30 (now 2)
      missing record 99: referred to by record 40 (now 3)
      missing record 35: referred to by record 40 (now 3)
      missing record 99: referred to by record 40 (now 3)
      records kept: 3 of 5
      missing references: 6
      rounds: 2
      blocks read: 4 (survey 1, marking 2, copy 1)

      """
    expect collected("in roots clean --keep-missing --map map") == (1, report)
    kept = """
      root 77
      root 1
      1: 2 3 | Aspirin after stroke
      2: 18446744073709551615 0 | Okafor N, Lindqvist E
      3: 1 99 35 99 | Citations

      """
    expect run_command("dump clean") == CommandResult { stdout: kept }
    expect translated("40 99 20\n")
      == CommandResult { exit_code: 1, stdout: "3\n0\n0\n", stderr: "missing record 99\n" }

    write_file("next", "77\n1\n")
    later_report = """
      missing record 77: a root
      missing record 18446744073709551615: referred to by record 2 (now 2)
      missing record 0: referred to by record 2 (now 2)
      missing record 99: referred to by record 3 (now 3)
      missing record 35: referred to by record 3 (now 3)
      missing record 99: referred to by record 3 (now 3)
      records kept: 3 of 3
      missing references: 6
      rounds: 2
      blocks read: 4 (survey 1, marking 2, copy 1)

      """
    expect collected("clean next again --keep-missing --memory 128K") == (1, later_report)
    expect run_command("roots again") == CommandResult { stdout: "77\n1\n" }
    expect saved("again") == saved("clean")

    expect collected("again next plain") == (1, later_report)
    zeroed = """
      root 0
      root 1
      1: 2 3 | Aspirin after stroke
      2: 0 0 | Okafor N, Lindqvist E
      3: 1 0 0 0 | Citations

      """
    expect run_command("dump plain") == CommandResult { stdout: zeroed }
  })
}

test "--keep-missing doesn't keep an id that the copy gives to another record" with scenarios {
  with_tool(() => {
    expect pack("10: 0 1 3 4 20 | a\n20: 30 2 | b\n30: | c\n40: 1 | dropped") == CommandResult {}
    write_file("roots", "3 10 4")
    ran = run_command("collect in roots out --scratch . --keep-missing")
    expect (ran.exit_code, ran.stdout) == collected("in roots plain")
    expect run_command("dump out").stdout
      == "root 0\nroot 1\nroot 4\n1: 0 0 0 4 2 | a\n2: 3 0 | b\n3: | c\n"

    // The 0 isn't counted, and neither is the reference in the record that's dropped.
    expect ran.stderr.lines()[0] == "missing references made 0, since the copy reuses their ids: 4"
  })
}

test "a run that loses no id that it was asked to keep says nothing about that" with scenarios {
  with_tool(() => {
    (references, option) = each(("0 2", "--keep-missing"), ("0 1 2", ""))
    expect pack("10: {references}") == CommandResult {}
    write_file("roots", "10")
    ran = run_command("collect in roots out --scratch . {option}")
    expect ran.exit_code == 1 and ran.stderr.lines().size == 1
    expect ran.stderr.starts_with("scratch blocks: ")
  })
}

test "--keep-missing saves a copy that has only missing roots just if that's allowed"
    with scenarios {
  with_tool(() => {
    pack_library()
    write_file("roots", "1 0 99")
    expect run_command("collect in roots out --scratch . --keep-missing") == nothing_kept()
    expect read_file("out") is none
    expect collected("in roots out --keep-missing --allow-empty").0 == 1
    expect run_command("dump out") == CommandResult { stdout: "root 1\nroot 0\nroot 99\n" }
  })
}

// Each root and reference of the object file that has this name, in order.
fn targets_in(name: Str) -> List<u64> {
  run_command("dump {name}").stdout
    .lines()
    .flat_map(line => { line.cut('|').0.words().filter_map(word => word.to_u64()) })
}

// The ids are as small as the new ones, so a missing one is often in use in the copy.
test "no id that's kept leads to a record, in this collection or the next" (
  roots: List<SmallId>,
  sketches: List<Sketch>,
) with scenarios {
  graph = model.sketched_with(roots, sketches, id => u64(id))
  with_tool(() => {
    save_graph(graph)
    first = collected("in roots out --allow-empty --keep-missing")
    expect collected("in roots plain --allow-empty") == first
    expect saved("out") == graph.collected_keeping_missing().encoded()

    // Where the copies differ, the plain one has 0, and the other names none of its own records.
    (kept, plain) = (targets_in("out"), targets_in("plain"))
    dumped = run_command("dump out").stdout.lines().map(line => copy line)
    expect kept.size == plain.size
    for i, id in kept {
      expect id == plain[i] or (plain[i] == 0 and not dumped.any(line => line.starts_with("{id}:")))
    }

    // So the next run finds the same ones missing, and can keep them or make them 0.
    write_file("next", run_command("roots out").stdout)
    expect collected("out next again --keep-missing").0 == first.0
    expect collected("out next zeroed").0 == first.0
    expect saved("again") == saved("out") and saved("zeroed") == saved("plain")
  })
}

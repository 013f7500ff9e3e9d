// Tests of `lookup`, with its tags as arguments and from a scanner.
import server/scenarios { CommandResult, run_command, start_command, write_file }
import ../main {
  Animals, answers_for, csv_of, damage, expect_lookup, monday, scan, trouble, with_tool,
  with_update,
}
import ../samples { Animal }

test "lookup agrees with the register" (animals: Animals) with scenarios {
  with_tool(() => {
    expect run_command("build - -o holds", input: csv_of(animals)).exit_code == 0
    expect_lookup("holds", answers_for(animals))
  })
}

test "lookup succeeds only if every tag is clear" with scenarios {
  with_tool(() => {
    expect run_command("lookup holds 372000000000001")
      == CommandResult { stdout: "372000000000001 clear\n" }

    (text, answer) = each(
      ("372000000000002", "held"),
      ("826000000000021", "unknown"),
      ("528000000000001", "unknown"),
    )

    expect run_command("lookup holds {text} 372000000000001")
      == CommandResult { exit_code: 1, stdout: "{text} {answer}\n372000000000001 clear\n" }
    expect run_command("lookup holds 37200000000001 372000000000001") == CommandResult {
      exit_code: 1,
      stdout: "\"37200000000001\" invalid\n372000000000001 clear\n",
    }

    expect run_command("lookup holds", input: "\n") == trouble("no tag was given")
  })
}

test "a damaged section clears nothing, and the others still answer" with scenarios {
  with_tool(() => {
    damage("holds", :filter_for(826000000000010))
    expect run_command("lookup holds 826000000000010 372000000000001")
      == CommandResult { exit_code: 1, stdout: "826000000000010 damaged\n372000000000001 clear\n" }

    damage("holds", :header)
    expect run_command("lookup holds 372000000000001") == trouble("holds: its header is damaged")
  })
}

test "a scan that looks like a call for help doesn't pass for clear" with scenarios {
  with_tool(() => {
    expect run_command("lookup holds 826000000000011 -h")
      == CommandResult { exit_code: 1, stdout: "826000000000011 held\n\"-h\" invalid\n" }
    expect run_command("lookup holds --", input: "826000000000010\n")
      == CommandResult { exit_code: 1, stdout: "\"--\" invalid\n" }
  })
}

// An argument is a clear tag, or a word that may look like an option.
type Argument = clear_tag | other(dashes: Dashes, word: Word)
type Dashes = Int where 0 <= it <= 2
type Word = h | help | version | completions | o | x1

fn Argument.text(self) -> Text {
  match self {
    :clear_tag => "826000000000010"
    :other(dashes, word) => "-".repeat(dashes) + word.name
  }
}

test "each argument after the file gets an answer" (first: Argument, rest: List<Argument>)
    with scenarios {
  with_tool(() => {
    given = [first] + rest
    answers = given.map(one => {
      if one == :clear_tag { "{one.text()} clear\n" } else { "\"{one.text()}\" invalid\n" }
    })

    command = each("lookup holds", "lookup holds --", "lookup -- holds")
    expect run_command("{command} {given.map(one => one.text()).join(" ")}") == CommandResult {
      exit_code: Int(given.any(one => one != :clear_tag)),
      stdout: answers.join(""),
    }
  })
}

test "an option that's repeated after lookup's file is still a tag" with scenarios {
  with_tool(() => {
    expect run_command("lookup --spare holds holds --spare=a --spare=a")
      == CommandResult { exit_code: 1, stdout: "\"--spare=a\" invalid\n".repeat(2) }
  })
}

test "a misread scan doesn't stop the next one" with scenarios {
  with_tool(() => {
    expect run_command("lookup holds", input: "82?\r\n\r\n826 000000000010\r\n")
      == CommandResult { exit_code: 1, stdout: "\"82?\" invalid\n826000000000010 clear\n" }
  })
}

test "a scanner that's left running sees a new hold" with scenarios {
  with_update(() => {
    scanner = start_command("lookup holds")
    expect scan(scanner, "826000000000020") == "826000000000020 clear\n"
    expect run_command("apply holds update").exit_code == 0
    expect scan(scanner, "826000000000020") == "826000000000020 held\n"
    scanner.close_input()
    expect scanner.wait_for_exit(1s) == 1
  })
}

// What can happen to a reader's file between two scans.
type Event = nothing | updated(List<Animal>) | rebuilt(Animals) | damaged(at: u8) | garbled

fn Event.happen(self) {
  match self {
    :nothing => {}
    :updated(animals) => {
      if run_command("diff holds - -o update", input: csv_of(animals)).exit_code == 0 {
        expect run_command("apply holds update").exit_code == 0
      }
    }
    :rebuilt(animals) => {
      expect run_command("build - -o holds", input: csv_of(animals)).exit_code == 0
    }
    :damaged(at) => damage("holds", :byte(at))
    :garbled => write_file("holds", monday)
  }
}

type Shift = List<(Event, Animal)> where it.size <= 6

test "a running scanner answers as a new lookup would" (shift: Shift) with scenarios {
  with_tool(() => {
    scanner = start_command("lookup holds")
    expect scan(scanner, "826000000000010") == "826000000000010 clear\n"
    var exit_code = 0, stderr = ""
    for (event, animal) in shift {
      event.happen()
      fresh = run_command("lookup holds {animal.tag()}")
      expect scan(scanner, "{animal.tag()}") == fresh.stdout
      (exit_code, stderr) = (max(exit_code, fresh.exit_code), fresh.stderr)
      if exit_code == 2 { break }
    }

    scanner.close_input()
    expect scanner.wait_for_exit(1s) == exit_code and scanner.stderr() == stderr
  })
}

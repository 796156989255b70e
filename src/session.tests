// A script is given one line at a time, and other commands run as it waits for the next.
import server/scenarios { start_command, wait, write_file }
import ./commands { ok, take_file, with_tables }

type Name = a | b

// Each name's step is taken if it's running, and otherwise begins it.
type Step =
  | put(Name)
  | get(Name)
  | commit(Name)
  | roll_back(Name)
  | put_alone
  | commit_elsewhere
  | crash_elsewhere

type Steps = List<Step> where it.size <= 14

data Running { keys: List<Text> = [], has_worked: Bool = false }

// What the script should have printed, and the keys that should be in the supplies.
data Model { running: Map<Name, Running> = Map(), printed: Text = "", keys: List<Text> = ["gauze"] }

// Returns the script's line for this step.
fn Model.line_for(edit self, step: Step, key: Text) -> Text {
  match step {
    :put(name) | :get(name) | :commit(name) | :roll_back(name) if not @running.has(name) => {
      @running[name] = Running {}
      "begin {name}"
    }
    :put(name) => {
      @running[name] = Running { keys: @running[name].keys + [key], has_worked: true }
      "{name}: put supplies {key} 40"
    }
    :get(name) => {
      @running[name].has_worked = true
      @printed.add("gauze = 40\n")
      "{name}: get supplies gauze"
    }
    :commit(name) => {
      @keys.extend(@running[name].keys)
      _ = @running.swap_remove(name)
      @printed.add("committed {name}\n")
      "commit {name}"
    }
    :roll_back(name) => {
      _ = @running.swap_remove(name)
      @printed.add("rolled back {name}\n")
      "rollback {name}"
    }
    :put_alone => {
      @keys.push(key)
      @printed.add("committed\n")
      "put supplies {key} 40"
    }
    :commit_elsewhere | :crash_elsewhere => "# nothing"
  }
}

fn Model.holds_the_database(self) -> Bool { @running.any((_, each) => each.has_worked) }

fn expect_like_the_model(steps: [Step]) {
  with_tables(() => {
    client = start_command("run db")
    var model = Model {}, lost_file: List<u8>? = none
    for at, step in steps + [Step.commit(:a), Step.roll_back(:b)] {
      key = "key{at}"
      client.type_text("{model.line_for(step, key)}\n")
      wait(2s)
      expect client.stdout() == model.printed
      expect (start_command("status db").wait_for_exit(2s) is none) == model.holds_the_database()
      if model.holds_the_database() { continue }

      if step is :commit_elsewhere {
        _ = ok("run db", "put supplies {key} 40")
        model.keys.push(key)
      } else if step is :crash_elsewhere and lost_file is none {
        // Its change is remembered, so a commit under the same number would keep it.
        _ = ok("run db", "begin lost\nlost: put archive 2020 overwritten\nhalt\n")
        lost_file = take_file("db/pages/archive.1")
      }
    }

    client.close_input()
    expect client.wait_for_exit(2s) == if model.running.is_empty() { 0 } else { 1 }
    if lost_file is some(contents) { write_file("db/pages/archive.1", contents) }
    expect ok("scan db supplies") == model.keys.sorted().map(key => "{key} = 40\n").join("")
    expect ok("scan db archive") == "2019 = old scans\n2020 = new scans\n"
  })
}

test "a script holds the database only for work in hand, and its commits are whole" (steps: Steps)
    with scenarios {
  expect_like_the_model(steps)
}

test "a transaction isn't taken for another that started after its begin" with scenarios {
  between = each(Step.crash_elsewhere, Step.commit_elsewhere, Step.put_alone)
  expect_like_the_model([:put(:a), between, :put(:b), :put(:b), :put(:a)])
}

test "a transaction that has only begun is still running when the script goes on" with scenarios {
  (rest, message) = each(
    ("", "the script didn't end transaction a"),
    ("begin a\n", "line 2: transaction a is already running"),
  )

  with_tables(() => {
    client = start_command("run db")
    client.type_text("begin a\n")
    wait(1s)
    expect start_command("status db").wait_for_exit(1s) == 0
    client.type_text(rest)
    client.close_input()
    expect client.wait_for_exit(1s) == 1
    expect (client.stdout(), client.stderr()) == ("rolled back a\n", "reopen: {message}\n")
  })
}

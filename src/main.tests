// The command line, tried by running the real main on a simulated machine. The tests in
// transcripts/ run whole scripts in the same way, with a file for each subject.
import server/scenarios { CommandResult, run_command }
import ./audit { Copies }
import ./faults { FaultyCopies }

with scenarios

pub fn with_tool(scene: fn()) { scenarios.run(main, autostart: false, scene) }

// Expects the script to run to its end, and to print just this.
pub fn expect_output(input: Str, stdout: Str) {
  with_tool(() => {
    expect run_command("run", input: input) == CommandResult { stdout }
  })
}

fn mistake(message: Str) -> CommandResult {
  CommandResult { exit_code: 1, stderr: "family-tree: {message}\n" }
}

test "a script's mistakes stop it, and name the line" {
  with_tool(() => {
    expect run_command("run", input: "\nsettle\n")
      == mistake("line 2: a script begins with `relatives NAME...`")
    expect run_command("run", input: "relatives ann\nrelatives bo\n")
      == mistake("line 2: the relatives have already been named")
    expect run_command("run", input: "relatives ann\nbo: show\nann: show\n")
      == mistake("line 2: bo isn't one of the relatives")
    expect run_command("run", input: "relatives ann\nann: remove tom may\n")
      == mistake("line 2: expected `ann: remove ENTRY`")
    expect run_command("run x")
      == CommandResult { exit_code: 2, stderr: "family-tree: \"x\": no such file or folder\n" }
  })
}

test "a name can't send control codes to the terminal" {
  with_tool(() => {
    shown = run_command("run", input: "relatives ann\nann: add tom $'T\\x1bm'\nann: show\n").stdout
    expect shown.ends_with("  T\u{fffd}m (ann/tom)\n")
  })
}

const duplicate_example: [u8] = embed "../examples/duplicate.txt"
const loop_example: [u8] = embed "../examples/loop.txt"
const parents_example: [u8] = embed "../examples/parents.txt"
const readme: [u8] = embed "../README.md"

// The text as README.md shows it: indented, and with a blank line on each side.
fn as_block(text: Str) -> Text {
  "\n\n{text.lines().map(line => if line.is_empty() { "" } else { "    {line}" }).join("\n")}\n\n"
}

test "the README shows its example whole, with all that it prints" {
  input = parents_example.utf8() else panic("a script is UTF-8")
  expect readme.contains(as_block(input))
  with_tool(() => {
    expect readme.contains(as_block(run_command("run", input: input).stdout))
  })
}

test "the examples end the same way whatever the network does" (seed: Int) {
  files: [(Str, [u8])] = [("duplicate", duplicate_example), ("loop", loop_example)]
  scenarios.run(main, autostart: false, files: files, () => {
    separated = run_command("run duplicate --seed={seed}").stdout
    expect separated.contains(
      "  Ada Reed (ann/ada)\n    born: 1901\n    home: York\n    child: Tom Reed"
    )
    expect separated.contains("  Adelaide Reed (bo/adelaide)\n    born: 1902\n    parent: May Hart")

    looped = run_command("run loop --seed={seed}").stdout
    expect looped.count("Set aside:") == 1
      and looped.contains("Set aside: bo#4 merge bo/jack ann/john")
  })
}

test "check counts the edits that the invented script makes" {
  with_tool(() => {
    checked = run_command("check --seed 5 --runs 1 --steps 60")
    expect checked.exit_code == 0
      and checked.stdout.starts_with("Every rule held in 1 run, with:\n")
    edit_count = checked.stdout.lines()[1].words().first() else panic("no count")

    invented = run_command("invent --seed 5 --steps 60").stdout
    expect run_command("run --seed 5", input: invented).stdout
      .contains("ann's tree, from {edit_count} edits:")
  })
}

// The edits, separations, crashes and lost messages that `check` reports.
fn check_counts(options: Str) -> List<Int> {
  run_command("check --steps 100 {options}").stdout
    .lines()[1..]
    .map(
      line => (line.words().first() else "").replace(",", "").to_int()
        else panic("no count in {line}")
    )
}

test "check runs a new script for each seed, and counts what happened in them" {
  with_tool(() => {
    (first, second) = (check_counts("--seed 5 --runs 1"), check_counts("--seed 6 --runs 1"))
    expect first != second and first.all(count => count > 0)
    expect check_counts("--seed 5 --runs 2") == List.filled_by(4, at => first[at] + second[at])

    invented = run_command("invent --seed 5 --steps 100").stdout
    replayed = run_command("run --seed 5", input: "{invented}ann: log\nstatus\n").stdout
    log = replayed.cut_text("ann's log:").1 else panic("no log")
    expect log.count(" separate ") == first[1] and log.contains(" {first[3]} lost,")
  })
}

test "check exits with 3 if a copy is left behind" with Copies = FaultyCopies { fault: :deaf } {
  stdout = """
    A rule is broken after command 71: bo is still missing edits.
    For the script: invent --seed=5 --relatives=3 --steps=60

    """
  with_tool(() => {
    expect run_command("check --seed 5 --steps 60") == CommandResult { exit_code: 3, stdout }
  })
}

test "apostrophes need quotes, and what's printed before a mistake stays" {
  input = """
    relatives ann
    ann: add pat "O'Brien-O'Neil"  # Quoted, so the apostrophes stay.
    ann: add sam O'Brien-O'Neil
    ann: show

    ann: marry pat sam
    ann: show
    """
  stdout = """
    ann#1 add ann/pat 'O'\\''Brien-O'\\''Neil'
    ann#2 add ann/sam OBrien-ONeil
    ann's tree, from 2 edits:
      O'Brien-O'Neil (ann/pat)
      OBrien-ONeil (ann/sam)

    """
  with_tool(() => {
    result = run_command("run", input: input)
    expect result.exit_code == 1 and result.stdout == stdout and result.stderr.contains("line 6")
  })
}

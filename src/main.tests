// Helpers that run the real main on a simulated machine. The tests that use them are in scenarios/,
// with a file for each subject.
import server/scenarios { CommandResult, run_command }
import ./clerk

const groceries = """
  code,name,width,height,depth,min_stock
  TEA,Green tea,70,140,60,
  JAM,Plum jam,80,110,80,
  COF,Coffee,100,180,80,10
  COCO,Cocoa,90,150,90,
  HON,Honey,75,130,75,
  OAT,Oats,140,250,90,
  BOX,,120,60,100,
  TIN,,70,100,70,
  PAN,,139,30,100,
  LID,,140,30,100,
  TRAY,,400,30,300,
  """

pub const examples = embed "../examples/"

// Runs the command on a new machine that has just these files.
pub fn run_with(files: [(Str, [u8])], command: Str) -> CommandResult {
  var outcome: CommandResult? = none
  scenarios.run(main, autostart: false, files: files, () => { outcome = run_command(command) })
  outcome else panic("the scene has run")
}

pub fn run_check(drawn: Str, pack_list: Str = groceries) -> CommandResult {
  run_with([("packs.csv", pack_list.bytes), ("bay.txt", drawn.bytes)], "check packs.csv bay.txt")
}

pub fn run_reset(before: Str, after: Str, pack_list: Str = groceries) -> CommandResult {
  files = [("packs.csv", pack_list.bytes), ("old.txt", before.bytes), ("new.txt", after.bytes)]
  run_with(files, "reset packs.csv old.txt new.txt")
}

// A board's line. `at` is its bay and its height.
pub fn board(
  name: Str = "Top",
  width: Int = 900,
  headroom: Int = 300,
  depth: Int = 400,
  at: (Str, Int)? = none,
) -> Text {
  location = if at is some((bay, height)) { ", bay {bay}, height {height}" } else { "" }
  "=== {name}: width {width}, headroom {headroom}, depth {depth}{location} ===\n"
}

pub fn printed(lines: Str, warnings: Str = "") -> CommandResult {
  CommandResult { stdout: "{lines}\n", stderr: warnings }
}

pub fn failed(exit_code: Int, lines: Str) -> CommandResult {
  CommandResult { exit_code, stderr: "{lines}\n" }
}

// Runs a command on the drawing `steadied`. If that had to be cut down from `drawn`, it first
// expects `drawn` to be refused.
pub fn run_steadied(drawn: Str, steadied: Str, command: fn(Str) -> CommandResult) -> CommandResult {
  if drawn != steadied {
    refused = command(drawn)
    expect refused.exit_code == 1 and refused.stdout == "" and refused.stderr != ""
    expect refused.stderr.lines().all(line => line.ends_with("would topple"))
  }

  command(steadied)
}

pub fn expect_clerk_can_reset(before: [List<Text>], drawn: [List<Text>]) {
  after = clerk.steadied(drawn)
  outcome = run_steadied(clerk.draw(drawn), clerk.draw(after), text => {
    run_reset(clerk.draw(before), text, clerk.pack_list)
  })

  expect outcome.exit_code == 0
  clerk.expect_list_works(outcome.stdout, before, after)
}

test "input that can't be read exits with 2" with scenarios {
  expect run_with(examples, "check packs.csv x") == failed(2, "x: no such file or folder")
  expect run_check("\nEGG\n{board()}") == failed(2, "bay.txt:2: EGG isn't in the pack list")
  expect run_with(examples, "check winter.txt packs.csv")
    == failed(2, "winter.txt:1: there's no column named 'code'")
  expect run_with(examples, "check packs.csv").exit_code == 2
}

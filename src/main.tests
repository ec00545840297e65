// These tests run the real main on a simulated machine.
import server/scenarios { CommandResult, run_command, write_file }

const pack_list: [u8] = embed "../examples/packs.csv"
const winter: [u8] = embed "../examples/winter.txt"
const spring: [u8] = embed "../examples/spring.txt"

fn with_examples(scene: fn()) {
  files = [("packs", pack_list), ("winter", winter), ("spring", spring)]
  scenarios.run(main, autostart: false, files: files, scene)
}

fn failed(exit_code: Int, lines: Str) -> CommandResult {
  CommandResult { exit_code, stderr: "{lines}\n" }
}

test "check reports the room and the stock" with scenarios {
  report = """
    Shelf   Width  Filled  Free  Headroom  Tallest  Packs
    Top       900     830    70       300      280     61
    Bottom    900     735   165       280      260     57

    Product          Facings  Capacity  Minimum
    TEA (Green tea)        6        36       24
    COF (Coffee)           3        15       10
    MUS (Muesli)           2        10        -
    OAT (Oats)             3        15       12
    HON (Honey)            2        12        -
    JAM (Plum jam)         6        30        -

    Everything fits. Lengths are in millimeters.
    """
  with_examples(() => {
    expect run_command("check packs spring") == CommandResult { stdout: "{report}\n" }
  })
}

test "check lists each thing that doesn't fit, once" with scenarios {
  crowded = """
    JAM JAM
    TEA TEA
    TEA TEA
    === Top: width 159, headroom 389, depth 400 ===
    OAT OAT
    === Bottom: width 900, headroom 300, depth 80 ===
    """
  problems = """
    in:4: shelf Top: JAM (Plum jam) on TEA (Green tea) 2 high needs 390 mm of headroom and has 389, so it's 1 mm over
    in:4: shelf Top: the row needs 160 mm of width and has 159, so it's 1 mm over
    in:6: shelf Bottom: OAT (Oats) needs 90 mm of depth and has 80, so it's 10 mm over
    """
  with_examples(() => {
    write_file("in", crowded)
    expect run_command("check packs in") == failed(1, problems)
  })
}

test "a product that's drawn needs room for its minimum stock" with scenarios {
  with_examples(() => {
    write_file("in", "COF\n= A: width 100, headroom 200, depth 799")
    expect run_command("check packs in")
      == failed(1, "in: there's room for 9 packs of COF (Coffee), but its minimum stock is 10")
    write_file("in", "COF\n= A: width 100, headroom 200, depth 800")
    expect run_command("check packs in").exit_code == 0
  })
}

test "input that can't be read exits with 2" with scenarios {
  with_examples(() => {
    expect run_command("check packs x") == failed(2, "x: no such file or folder")
    write_file("in", "\nEGG\n= A: width 100, headroom 200, depth 800")
    expect run_command("check packs in") == failed(2, "in:2: EGG isn't in the pack list")
    expect run_command("check winter packs")
      == failed(2, "winter:1: there's no column named 'code'")
    expect run_command("check packs").exit_code == 2
  })
}

// These tests run the real main on a simulated machine.
import server/scenarios {
  CommandResult, check_concurrent, main_host, read_file, run_command, write_file,
}
import ./bidi
import ./picture

const chain = """
  parent: Top
  threshold: 50%
  company: Top
  company: Mid
  hotel: Inn
  holding: Top | Mid | 2/3
  holding: Mid | Inn | 40% | 60%

  """

fn with_tool(scene: fn()) {
  scenarios.run(main, autostart: false, files: [("in", chain)], scene)
}

fn refusal(exit_code: u8, reasons: [Str]) -> CommandResult {
  CommandResult { exit_code, stderr: reasons.map(reason => "ownership: {reason}\n").join("") }
}

test "the table gives each figure rounded and exact" with scenarios {
  expected = """
    A company is controlled when Top and the companies that it controls hold more than 50% of its votes.

    Company  Standing                 Stake    Votes  Exact stake  Exact votes
    Top      Parent
    Mid      Controlled             ≈66.67%  ≈66.67%  2/3          2/3
    Inn      Controlled, low stake  ≈26.67%      60%  4/15         3/5

    """

  with_tool(() => {
    expect run_command("table in") == CommandResult { stdout: expected }
    expect run_command("table -", input: chain) == CommandResult { stdout: expected }
    expect run_command("table in -o saved") == CommandResult {}
    expect read_file("saved") == expected
  })
}

const example: Str = embed "../examples/meridian.txt"

const readme: Str = embed "../README.md"

fn readme_between(start: Str, end: Str) -> Text {
  (readme.cut_text(start).1 else panic("README.md has the example")).cut_text(end).0
}

test "README.md's first example runs as it's shown" with scenarios {
  commands = readme_between("\nEND\n", "```").lines()
  with_tool(() => {
    write_file("tmp/seaside.txt", readme_between("cat > tmp/seaside.txt <<'END'\n", "END\n"))
    expect commands.map(command => run_command(command.trim_prefix("tmp/main ")))
      == [CommandResult {}, CommandResult { stdout: readme_between("```text\n", "```") }]
    expect (read_file("tmp/seaside.svg") else "").contains("<title>Seaside Hotels</title>")
  })
}

test "the chart is printed or saved" with scenarios {
  with_tool(() => {
    write_file("example", example)
    printed = run_command("chart example").stdout
    expect printed.starts_with("<svg ") and printed.ends_with("</svg>\n")
    expect printed.contains("<title>Meridian Hotels: group structure</title>")
    expect run_command("chart example -o chart.svg") == CommandResult {}
    expect read_file("chart.svg") == printed
  })
}

test "options replace the file's threshold and parent" with scenarios {
  with_tool(() => {
    stricter = run_command("table in --threshold 2/3").stdout
    expect stricter.contains("more than 2/3 of") and stricter.count("Not controlled") == 2

    from_mid =
      run_command("table in --parent mid").stdout.lines().map(line => line.words().list().join(" "))
    expect from_mid[3..] == [
      "Top Outside the group 0% 0% 0 0",
      "Mid Parent",
      "Inn Controlled, low stake 40% 60% 2/5 3/5",
    ]
  })
}

test "circles and totals above the whole are refused by name, and nothing is saved" with scenarios {
  command = each("chart", "table")
  with_tool(() => {
    write_file("saved", "earlier")
    expect run_command("{command} - -o saved", input: chain + "holding: Inn | Top | 1%")
      == refusal(1, [`circular holding: "Mid" -> "Inn" -> "Top" -> "Mid"`])
    expect run_command("{command} - -o saved", input: chain + "holding: Top | Inn | 60% | 41%")
      == refusal(1, [
        `the votes in "Inn" add up to 101%, which is more than the whole: held by "Top", "Mid"`,
      ])
    expect read_file("saved") == "earlier"
  })
}

test "a listing that's incomplete or mistaken exits with 1" with scenarios {
  with_tool(() => {
    expect run_command("table -", input: "")
      == refusal(1, [`no parent: add a "parent:" line, or pass --parent`])
    expect run_command("table - --parent A", input: "company: A")
      == refusal(1, [`no threshold: add a "threshold:" line, or pass --threshold`])
    expect run_command("table -", input: chain + "hotel: Inn\ntitle:")
      == refusal(1, [`line 8: "Inn" is already listed`, `line 9: expected "title: TEXT"`])

    write_file("latin1", [u8(0x48), 0xf4])
    expect run_command("table latin1") == refusal(1, ["the listing isn't UTF-8 text"])
  })
}

test "a wrong command line exits with 2, and lost output with 3" with scenarios {
  with_tool(() => {
    expect run_command("table x") == refusal(2, [`"x": no such file or folder`])
    expect run_command("table in --parent X") == refusal(2, [`--parent: "X" isn't listed`])
    expect run_command("table in --threshold 50")
      == refusal(2, [`the threshold "50" isn't from 0% to 100%, as in 50% or 2/3`])
    expect run_command("table in -o ./in") == refusal(2, ["--out would overwrite the listing"])
    expect read_file("in") == chain
    expect run_command("table in -o nowhere/out").exit_code == 3
  })
}

test "an option that's given twice is refused, even with the same value" with scenarios {
  command = each("chart", "table", "sheets")
  (options, named) = each(
    ("--branch Mid --branch Inn -o pack", "--branch"),
    ("--branch=Mid -o pack --branch Mid", "--branch"),
    ("--parent Mid --parent Mid -o pack", "--parent"),
    ("--threshold 75% --threshold 75% -o pack", "--threshold"),
    ("-o pack -o pack", "--out"),
    ("-o pack --out pack2", "--out"),
  )

  with_tool(() => {
    refused = run_command("{command} in {options}")
    expect refused.exit_code == 2 and refused.stdout == ""
    expect refused.stderr.contains("{named} was given twice")
    expect files_in_pack().is_empty()
  })
}

test "a listing that's piped in isn't overwritten" with scenarios {
  with_tool(() => {
    expect run_command("table - -o in", input: chain)
      == refusal(2, ["--out would overwrite the listing"])
    expect read_file("in") == chain
  })
}

const seaside = """
  title: Seaside Hotels
  parent: Seaside plc
  threshold: 50%
  company: Founders Trust
  company: Seaside plc
  company: North Ltd
  company: South Ltd
  company: Harbour GP
  company: Harbour Fund LP
  company: Bay Venture Ltd
  hotel: Bay One Ltd
  hotel: Bay Two Ltd
  hotel: Moor Hotel Ltd
  hotel: Pier Hotel Ltd
  hotel: Rival Hotel Ltd
  holding: Founders Trust | Seaside plc | 30%
  holding: Seaside plc | North Ltd | 100%
  holding: Seaside plc | South Ltd | 60%
  holding: Harbour GP | Harbour Fund LP | 1% | 100%
  holding: North Ltd | Bay Venture Ltd | 25%
  holding: South Ltd | Bay Venture Ltd | 1/3
  holding: Harbour Fund LP | Bay Venture Ltd | 40%
  holding: Bay Venture Ltd | Bay One Ltd | 100%
  holding: Bay Venture Ltd | Bay Two Ltd | 100%
  holding: North Ltd | Moor Hotel Ltd | 100%
  holding: South Ltd | Pier Hotel Ltd | 90% | 40%
  holding: Harbour Fund LP | Rival Hotel Ltd | 100%

  """

test "a branch has its joint venture's other holders, but not what else they hold" with scenarios {
  expected = """
    A company is controlled when Seaside plc and the companies that it controls hold more than 50% of its votes.
    Extract for North Ltd: 10 of 12 companies.

    Company          Standing               Stake    Votes  Exact stake  Exact votes
    Founders Trust   Outside the group         0%       0%  0            0
    Seaside plc      Parent
    North Ltd        Controlled              100%     100%  1            1
    South Ltd        Controlled               60%      60%  3/5          3/5
    Harbour GP       Outside the group         0%       0%  0            0
    Harbour Fund LP  Outside the group         0%       0%  0            0
    Bay Venture Ltd  Controlled, low stake    45%  ≈58.33%  9/20         7/12
    Bay One Ltd      Controlled, low stake    45%     100%  9/20         1
    Bay Two Ltd      Controlled, low stake    45%     100%  9/20         1
    Moor Hotel Ltd   Controlled              100%     100%  1            1

    """

  with_tool(() => {
    expect run_command("table - --branch 'North Ltd'", input: seaside)
      == CommandResult { stdout: expected }
  })
}

test "a branch is matched as a parent is, and spelled as it's listed" with scenarios {
  expected = """
    A company is controlled when Seaside plc and the companies that it controls hold more than 50% of its votes.
    Extract for Pier Hotel Ltd: 4 of 12 companies.

    Company         Standing                Stake  Votes  Exact stake  Exact votes
    Founders Trust  Outside the group          0%     0%  0            0
    Seaside plc     Parent
    South Ltd       Controlled                60%    60%  3/5          3/5
    Pier Hotel Ltd  High stake, no control    54%    40%  27/50        2/5

    """

  with_tool(() => {
    expect run_command("table - --branch 'pier  HOTEL ltd'", input: seaside)
      == CommandResult { stdout: expected }
  })
}

test "a branch outside the group still shows the parent and its holder" with scenarios {
  expected = """
    A company is controlled when Seaside plc and the companies that it controls hold more than 50% of its votes.
    Extract for Rival Hotel Ltd: 5 of 12 companies.

    Company          Standing           Stake  Votes  Exact stake  Exact votes
    Founders Trust   Outside the group     0%     0%  0            0
    Seaside plc      Parent
    Harbour GP       Outside the group     0%     0%  0            0
    Harbour Fund LP  Outside the group     0%     0%  0            0
    Rival Hotel Ltd  Outside the group     0%     0%  0            0

    """

  with_tool(() => {
    expect run_command("table - --branch 'Rival Hotel Ltd'", input: seaside)
      == CommandResult { stdout: expected }
  })
}

test "a branch follows --parent and --threshold" with scenarios {
  expected = """
    A company is controlled when South Ltd and the companies that it controls hold more than 30% of its votes.
    Extract for Bay Two Ltd: 8 of 12 companies.

    Company          Standing             Stake    Votes  Exact stake  Exact votes
    Founders Trust   Outside the group       0%       0%  0            0
    Seaside plc      Outside the group       0%       0%  0            0
    North Ltd        Outside the group       0%       0%  0            0
    South Ltd        Parent
    Harbour GP       Outside the group       0%       0%  0            0
    Harbour Fund LP  Outside the group       0%       0%  0            0
    Bay Venture Ltd  Controlled         ≈33.33%  ≈33.33%  1/3          1/3
    Bay Two Ltd      Controlled         ≈33.33%     100%  1/3          1

    """

  with_tool(() => {
    expect run_command(
      "table - --branch 'Bay Two Ltd' --parent 'South Ltd' --threshold 30%",
      input: seaside,
    ) == CommandResult { stdout: expected }
  })
}

test "a branch's chart names and counts no other company" with scenarios {
  with_tool(() => {
    printed = run_command("chart - --branch 'bay two ltd'", input: seaside).stdout
    lines = picture.contents(printed, "text")
    expect lines[1].ends_with("of its votes.")
    expect lines[2] == "Extract for Bay Two Ltd: 8 of 12 companies."
    expect lines.has("Bay Two Ltd")
    for hidden in ["Bay One", "Moor", "Pier", "Rival", "Stack", "hotel companies"] {
      expect not printed.contains(hidden)
    }
  })
}

const dan = "מלונות דן"
const sea = "מלון הים"

const hebrew_listing = """
  parent: Top
  threshold: 50%
  company: Top
  company: {dan}
  hotel: {sea}
  hotel: 7 Arches Ltd
  company: Other
  holding: Top | {dan} | 100%
  holding: {dan} | {sea} | 100%
  holding: {dan} | 7 Arches Ltd | 100%

  """

test "a Hebrew name leaves a picture's heading and its stack's list in order" with scenarios {
  with_tool(() => {
    chart_source = run_command("chart - --branch '{dan}'", input: hebrew_listing).stdout
    expect run_command("sheets - --branch '{dan}' -o pack", input: hebrew_listing).exit_code == 0
    for source in [chart_source, read_file("pack/sheet-001.svg") else ""] {
      seen = picture.contents(source, "text").map(line => bidi.from_left(line))
      expect seen.has("{bidi.backward(sea)}; 7 Arches Ltd")
      expect seen.has("Extract for {bidi.backward(dan)}: 4 of 5 companies.")
    }
  })
}

test "the table and the index have a Hebrew name just as it's listed" with scenarios {
  expected = """
    A company is controlled when Top and the companies that it controls hold more than 50% of its votes.
    Extract for {dan}: 4 of 5 companies.

    Company       Standing    Stake  Votes  Exact stake  Exact votes
    Top           Parent
    {dan}     Controlled   100%   100%  1            1
    {sea}      Controlled   100%   100%  1            1
    7 Arches Ltd  Controlled   100%   100%  1            1

    """

  with_tool(() => {
    expect run_command("table - --branch '{dan}'", input: hebrew_listing)
      == CommandResult { stdout: expected }
    expect run_command("sheets - --branch '{dan}' -o pack", input: hebrew_listing).stdout
      == "Company       Sheet\nTop           1\n{dan}     1\n{sea}      1\n7 Arches Ltd  1\n"
  })
}

const just_top = "parent: Top\nthreshold: 50%\ncompany: Top\n"

test "a zero-width space doesn't make a second company, or a name by itself" with scenarios {
  twice = just_top
    + "company: Fund\nhotel: Bath\nhotel: Bath\u{200b}\n"
    + "holding: Top | Bath | 60%\nholding: Fund | Bath\u{200b} | 60%\n"
  with_tool(() => {
    expect run_command("table -", input: twice)
      == refusal(1, ["line 6: \"Bath\u{200b}\" is already listed"])
    expect run_command("table -", input: just_top + "hotel: \u{200b}\n")
      == refusal(1, [`line 4: expected "hotel: NAME [| NOTE]"`])
  })
}

test "invisible characters are disregarded in each line and option that names a company"
    with scenarios {
  expected = """
    A company is controlled when Top and the companies that it controls hold more than 50% of its votes.
    Extract for Bath Spa: 2 of 3 companies.
    For Bath Spa, control needs more than 75%.

    Company   Standing        Stake  Votes  Exact stake  Exact votes
    Top       Parent
    Bath Spa  Not controlled    60%    60%  3/5          3/5

    """

  text = "parent: \u{2060}Top\nthreshold: 50%\ncompany: Top\ncompany: Other\nhotel: Bath Spa\n"
    + "holding: T\u{200d}op | Ba\u{ad}th Spa | 60%\ncontrol: bath \u{200b} spa | 75%\n"
  parent = each("", "--parent '\u{200f}Top'")
  with_tool(() => {
    expect run_command("table - --branch 'Bath Spa \u{feff}' {parent}", input: text)
      == CommandResult { stdout: expected }
  })
}

test "an unlisted branch exits with 2, and a flaw outside the branch with 1" with scenarios {
  command = each("chart", "table")
  with_tool(() => {
    expect run_command("{command} - --branch 'West Ltd'", input: seaside)
      == refusal(2, [`--branch: "West Ltd" isn't listed`])

    for flaw in [
      "holding: Harbour GP | Rival Hotel Ltd | 1%",
      "holding: Rival Hotel Ltd | Harbour GP | 1%",
      "hotel: Rival Hotel Ltd",
    ] {
      refused = run_command("{command} - --branch 'Moor Hotel Ltd'", input: seaside + flaw)
      expect refused.exit_code == 1 and refused.stdout == ""
      expect refused.stderr.contains("Rival Hotel Ltd")
    }
  })
}

test "a venture with a higher threshold of its own isn't controlled, nor are its hotels"
    with scenarios {
  expected = """
    A company is controlled when Seaside plc and the companies that it controls hold more than 50% of its votes.
    For Bay Venture Ltd, control needs more than 75%.

    Company          Standing                Stake    Votes  Exact stake  Exact votes
    Founders Trust   Outside the group          0%       0%  0            0
    Seaside plc      Parent
    North Ltd        Controlled               100%     100%  1            1
    South Ltd        Controlled                60%      60%  3/5          3/5
    Harbour GP       Outside the group          0%       0%  0            0
    Harbour Fund LP  Outside the group          0%       0%  0            0
    Bay Venture Ltd  Not controlled            45%  ≈58.33%  9/20         7/12
    Bay One Ltd      Not controlled            45%       0%  9/20         0
    Bay Two Ltd      Not controlled            45%       0%  9/20         0
    Moor Hotel Ltd   Controlled               100%     100%  1            1
    Pier Hotel Ltd   High stake, no control    54%      40%  27/50        2/5
    Rival Hotel Ltd  Outside the group          0%       0%  0            0

    """

  text = seaside + "control: Bay Venture Ltd | 75%\n"
  with_tool(() => {
    expect run_command("table -", input: text) == CommandResult { stdout: expected }
  })
}

test "own thresholds are in the rows' order, with names as listed" with scenarios {
  expected = """
    A company is controlled when Seaside plc and the companies that it controls hold more than 50% of its votes.
    For South Ltd, control needs more than 60%.
    For Pier Hotel Ltd, control needs more than 1/3.

    Company          Standing                Stake  Votes  Exact stake  Exact votes
    Founders Trust   Outside the group          0%     0%  0            0
    Seaside plc      Parent
    North Ltd        Controlled               100%   100%  1            1
    South Ltd        Not controlled            60%    60%  3/5          3/5
    Harbour GP       Outside the group          0%     0%  0            0
    Harbour Fund LP  Outside the group          0%     0%  0            0
    Bay Venture Ltd  Not controlled            45%    25%  9/20         1/4
    Bay One Ltd      Not controlled            45%     0%  9/20         0
    Bay Two Ltd      Not controlled            45%     0%  9/20         0
    Moor Hotel Ltd   Controlled               100%   100%  1            1
    Pier Hotel Ltd   High stake, no control    54%     0%  27/50        0
    Rival Hotel Ltd  Outside the group          0%     0%  0            0

    """

  text = "control: pier  HOTEL ltd | 2/6\n{seaside}control: South Ltd | 3/5\n"
  with_tool(() => {
    expect run_command("table -", input: text) == CommandResult { stdout: expected }
  })
}

test "--threshold replaces only the general threshold" with scenarios {
  expected = """
    A company is controlled when Seaside plc and the companies that it controls hold more than 2/3 of its votes.
    For South Ltd, control needs more than 50%.
    For Pier Hotel Ltd, control needs more than 1/3.

    Company          Standing           Stake    Votes  Exact stake  Exact votes
    Founders Trust   Outside the group     0%       0%  0            0
    Seaside plc      Parent
    North Ltd        Controlled          100%     100%  1            1
    South Ltd        Controlled           60%      60%  3/5          3/5
    Harbour GP       Outside the group     0%       0%  0            0
    Harbour Fund LP  Outside the group     0%       0%  0            0
    Bay Venture Ltd  Not controlled       45%  ≈58.33%  9/20         7/12
    Bay One Ltd      Not controlled       45%       0%  9/20         0
    Bay Two Ltd      Not controlled       45%       0%  9/20         0
    Moor Hotel Ltd   Controlled          100%     100%  1            1
    Pier Hotel Ltd   Controlled           54%      40%  27/50        2/5
    Rival Hotel Ltd  Outside the group     0%       0%  0            0

    """

  text = seaside + "control: South Ltd | 50%\ncontrol: Pier Hotel Ltd | 1/3\n"
  with_tool(() => {
    expect run_command("table - --threshold 2/3", input: text) == CommandResult { stdout: expected }
  })
}

test "the parent's own threshold isn't shown, whichever company that is" with scenarios {
  expected = """
    A company is controlled when South Ltd and the companies that it controls hold more than 50% of its votes.
    For Pier Hotel Ltd, control needs more than 90%.

    Company          Standing             Stake    Votes  Exact stake  Exact votes
    Founders Trust   Outside the group       0%       0%  0            0
    Seaside plc      Outside the group       0%       0%  0            0
    North Ltd        Outside the group       0%       0%  0            0
    South Ltd        Parent
    Harbour GP       Outside the group       0%       0%  0            0
    Harbour Fund LP  Outside the group       0%       0%  0            0
    Bay Venture Ltd  Not controlled     ≈33.33%  ≈33.33%  1/3          1/3
    Bay One Ltd      Not controlled     ≈33.33%       0%  1/3          0
    Bay Two Ltd      Not controlled     ≈33.33%       0%  1/3          0
    Moor Hotel Ltd   Outside the group       0%       0%  0            0
    Pier Hotel Ltd   Not controlled         90%      40%  9/10         2/5
    Rival Hotel Ltd  Outside the group       0%       0%  0            0

    """

  text = seaside + "control: South Ltd | 100%\ncontrol: Pier Hotel Ltd | 90%\n"
  with_tool(() => {
    expect run_command("table - --parent 'South Ltd'", input: text)
      == CommandResult { stdout: expected }
  })
}

test "a mistaken control line exits with 1, even for the parent" with scenarios {
  name = each("North Ltd", "Seaside plc")
  line = "control: {name} | 75%\n"
  with_tool(() => {
    expect run_command("table -", input: seaside + "control: West Ltd | 75%\n")
      == refusal(1, [`line 28: "West Ltd" isn't listed as a company or a hotel`])
    expect run_command("table -", input: seaside + line + line)
      == refusal(1, ["line 29: \"{name}\" already has a \"control:\" line"])
    expect run_command("table -", input: seaside + "control: {name} | 101%\n")
      == refusal(1, [`line 28: the threshold "101%" isn't from 0% to 100%, as in 50% or 2/3`])
    expect run_command("table -", input: seaside.replace("threshold: 50%\n", line))
      == refusal(1, [`no threshold: add a "threshold:" line, or pass --threshold`])
  })
}

test "a branch's table has its own companies' thresholds, below the count" with scenarios {
  text = seaside
    + "control: Bay Venture Ltd | 75%\ncontrol: Harbour GP | 33.333%\n"
    + "control: Pier Hotel Ltd | 1/3\n"
  with_tool(() => {
    expect run_command("table - --branch 'North Ltd'", input: text).stdout.lines()[1..5] == [
      "Extract for North Ltd: 10 of 12 companies.",
      "For Harbour GP, control needs more than 33333/100000.",
      "For Bay Venture Ltd, control needs more than 75%.",
      "",
    ]
  })
}

test "a control line for the parent, or outside the branch, leaves no trace" with scenarios {
  options = "--branch 'Moor Hotel Ltd'"
  text = seaside + "control: Seaside plc | 100%\ncontrol: Bay Venture Ltd | 75%\n"
  with_tool(() => {
    for command in ["chart", "table"] {
      expect run_command("{command} - {options}", input: text)
        == run_command("{command} - {options}", input: seaside)
    }

    expect run_command("sheets - {options} -o with", input: text).exit_code == 0
    expect run_command("sheets - {options} -o without", input: seaside).exit_code == 0
    expect read_file("with/sheet-001.svg") == read_file("without/sheet-001.svg")
  })
}

fn files_in_pack() -> List<Text> {
  main_host().edit_disk(disk => disk.files.keys()).filter(name => name.contains("pack")).sorted()
}

// The parent and 15 subsidiaries, which take three sheets.
fn wide_listing() -> Text {
  subsidiaries = List.filled_by(15, at => "company: S{at}\nholding: Top | S{at} | 60%\n")
  "parent: Top\nthreshold: 50%\ncompany: Top\n{subsidiaries.join("")}"
}

test "sheets makes the folder, and prints just the index" with scenarios {
  expected = """
    Company         Sheet
    Founders Trust  1
    Seaside plc     1
    North Ltd       1
    Moor Hotel Ltd  1

    """

  with_tool(() => {
    expect run_command("sheets - --branch 'Moor Hotel Ltd' -o pack", input: seaside)
      == CommandResult { stdout: expected }
    expect files_in_pack() == ["pack/sheet-001.svg"]

    lines = picture.contents(read_file("pack/sheet-001.svg") else "", "text")
    expect lines[0] == "Seaside Hotels"
    expect lines[2..4] == ["Extract for Moor Hotel Ltd: 4 of 12 companies.", "Sheet 1 of 1"]
  })
}

test "each sheet is in the file with its number" with scenarios {
  with_tool(() => {
    expect run_command("sheets - -o pack", input: wide_listing()).stdout.ends_with("S14      3\n")
    expect files_in_pack().size == 3
    for number in 1..=3 {
      expect (read_file("pack/sheet-00{number}.svg") else "").contains(">Sheet {number} of 3<")
    }
  })
}

test "a folder with anything in it is left untouched" with scenarios {
  name = each("pack/sheet-009.svg", "pack/sheet-001.svg", "pack/.hidden", "pack/inner/notes")
  with_tool(() => {
    write_file(name, "old\n")
    expect run_command("sheets - -o pack", input: seaside)
      == refusal(2, [`the folder "pack" isn't empty`])
    expect files_in_pack() == [name] and read_file(name) == "old\n"
  })
}

test "sheets needs -o, and creates nothing for a refused listing" with scenarios {
  with_tool(() => {
    expect run_command("sheets in") == refusal(2, ["sheets needs a folder: pass -o FOLDER"])
    expect run_command("sheets - -o pack", input: chain + "holding: Inn | Top | 1%")
      == refusal(1, [`circular holding: "Mid" -> "Inn" -> "Top" -> "Mid"`])
    expect run_command("table pack") == refusal(2, [`"pack": no such file or folder`])
  })
}

test "a disk that fills up leaves no index, and no part of a set" with scenarios {
  free_bytes = each(0, 15_000)
  with_tool(() => {
    main_host().edit_disk(disk => { disk.free_bytes = free_bytes })
    failed = run_command("sheets - -o pack", input: wide_listing())
    expect failed.exit_code == 3 and failed.stdout == ""
    expect failed.stderr.contains(if free_bytes == 0 { "sheet-001" } else { "sheet-002" })
    expect files_in_pack().is_empty()
  })
}

test "two runs at once never mix their sheets" with scenarios {
  with_tool(() => {
    write_file("wide", wide_listing())
    check_concurrent("sheets wide -o pack", "sheets in -o pack")
  })
}

test "a listing with a byte-order mark and CR LF can have its holdings first" with scenarios {
  expected = """
    A company is controlled when Top and the companies that it controls hold more than 50% of its votes.

    Company  Standing               Stake    Votes  Exact stake  Exact votes
    Top      Parent
    Mid      Controlled, low stake    24%  ≈66.67%  6/25         2/3
    Inn      Controlled, low stake    15%    62.5%  3/20         5/8

    """

  text = "\u{feff}# At the year's end\r\n"
    + "holding: Top | Mid | 1200/5000 | 2/3\r\nholding: Mid | Inn | 62.5%\r\n\r\n"
    + "parent: Top\r\nthreshold: 50%\r\ncompany: Top\r\ncompany: Mid\r\nhotel: Inn | Wales\r\n"
  with_tool(() => {
    expect run_command("table -", input: text) == CommandResult { stdout: expected }
  })
}

// The lines that list each company with its holder and its portion.
fn held(companies: [(Str, Str, Str)]) -> Text {
  companies
    .map(((holder, name, portion)) => "company: {name}\nholding: {holder} | {name} | {portion}\n")
    .join("")
}

test "rounding never hides a single share, or decides control" with scenarios {
  expected = """
    A company is controlled when Top and the companies that it controls hold more than 50% of its votes.

    Company        Standing          Stake    Votes  Exact stake     Exact votes
    Top            Parent
    Half           Not controlled      50%      50%  1/2             1/2
    Half plus one  Controlled      ≈50.00%  ≈50.00%  50001/100000    50001/100000
    Tie            Not controlled   ≈3.13%   ≈3.13%  1/32            1/32
    One share      Not controlled   <0.01%   <0.01%  1/1000000       1/1000000
    All but one    Controlled      >99.99%  >99.99%  999999/1000000  999999/1000000

    """

  text = just_top + held([
    ("Top", "Half", "50%"),
    ("Top", "Half plus one", "50001/100000"),
    ("Top", "Tie", "1/32"),
    ("Top", "One share", "1/1000000"),
    ("Top", "All but one", "999999/1000000"),
  ])

  with_tool(() => {
    write_file("group.txt", text)
    expect run_command("table group.txt") == CommandResult { stdout: expected }
  })
}

test "two regions that share a venture are saved as two A3 sheets" with scenarios {
  expected = """
    Company  Sheet
    Top      1
    UK       2
    Asia     1
    Japan    1
    Siam     1
    Bath     2
    Leeds    2
    York     2
    Ely      2
    Venture  2
    Hull     2
    Dover    2

    """

  companies = held([
    ("Top", "UK", "100%"),
    ("Top", "Asia", "100%"),
    ("Asia", "Japan", "100%"),
    ("Asia", "Siam", "100%"),
    ("UK", "Bath", "100%"),
    ("UK", "Leeds", "100%"),
    ("UK", "York", "100%"),
    ("UK", "Ely", "100%"),
    ("UK", "Venture", "60%"),
    ("UK", "Hull", "100%"),
    ("UK", "Dover", "100%"),
  ])

  with_tool(() => {
    write_file("group.txt", "{just_top}{companies}holding: Siam | Venture | 40%\n")
    expect run_command("sheets group.txt -o pack") == CommandResult { stdout: expected }
    expect files_in_pack() == ["pack/sheet-001.svg", "pack/sheet-002.svg"]
    for name in files_in_pack() {
      size = picture.read_svg(read_file(name) else "").size
      expect (size.width, size.height) == (1650, 1170)
    }
  })
}

const share_counts = """
  parent: Top
  threshold: 50%
  company: Top
  company: Mid
  hotel: Inn | Wales
  holding: Top | Mid | 1200/5000 | 2/3
  holding: Mid | Inn | 62.5%

  """

test "a file with a circle, a second holding or no threshold is refused" with scenarios {
  with_tool(() => {
    write_file("group.txt", share_counts + "holding: Inn | Top | 1%\n")
    expect run_command("chart group.txt")
      == refusal(1, [`circular holding: "Mid" -> "Inn" -> "Top" -> "Mid"`])

    write_file("group.txt", share_counts + "holding: top | MID | 1%\n")
    expect run_command("table group.txt")
      == refusal(1, [`line 8: "top" already has a holding in "MID"`])

    write_file("group.txt", share_counts.replace("threshold: 50%\n", ""))
    expect run_command("table group.txt")
      == refusal(1, [`no threshold: add a "threshold:" line, or pass --threshold`])
  })
}

test "a missing folder is reported before a flaw in the listing" with scenarios {
  with_tool(() => {
    write_file("group.txt", share_counts + "holding: Inn | Top | 1%\n")
    expect run_command("sheets group.txt") == refusal(2, ["sheets needs a folder: pass -o FOLDER"])
  })
}

test "a chart isn't saved over its own listing" with scenarios {
  with_tool(() => {
    write_file("group.txt", share_counts)
    expect run_command("chart group.txt -o group.txt")
      == refusal(2, ["--out would overwrite the listing"])
    expect read_file("group.txt") == share_counts
  })
}

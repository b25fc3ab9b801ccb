import clock { FakeClock }
import system { FakeDisk }
import ./src/leg_line { LineError }
import ./src/removal { Remedy }

with Fs, Disk, FileInfo, FileControl = FakeDisk.new()

expect parse_cents("-0.05") == -5
expect parse_cents("0.005") fails :too_many_places

const nightly = """
  group,amount
  rent,-1200.00
  fees,-0.05
  rent,1200.00
  cards,-30.00
  cards,10.00
  fees,0.05
  cards,20.00
  cards,10.00
  fx,1.005
  """

test "a batch file is reported with its imbalances and its bad lines" {
  Fs.files["nightly.csv"] = copy nightly.bytes
  expect find_imbalances("nightly.csv") == Report {
    imbalances: [
      Imbalance {
        group: "cards",
        net_cents: 1000,
        remedy: :remove([6]),
        other_suspects: :not_asked,
        unparsed_lines: [],
      },
    ],
    unparsed: [UnparsedLine { line: 10, text: "fx,1.005", reason: :bad_amount(:too_many_places) }],
  }
}

test "a file that's missing is a failure, and not an empty report" {
  expect find_imbalances("nightly.csv") fails io.Error { reason: :missing, .. }
}

test "a failing disk never gives a wrong report" {
  Fs.files["nightly.csv"] = copy nightly.bytes
  expected = reconcile(nightly)
  simulate(() => {
    report = find_imbalances("nightly.csv") catch _ { return }
    expect report == expected
  })
}

test "a group is judged without its unparsed lines" {
  report = reconcile("a,-1.00\na,1.000")
  expect report.imbalances == [
    Imbalance {
      group: "a",
      net_cents: -100,
      remedy: :remove([1]),
      other_suspects: :not_asked,
      unparsed_lines: [2],
    },
  ]
  expect report.unparsed.map(each => each.line) == [2]
}

type Group = north | south | east
type SmallCents = Int where -9 <= it <= 9
type Legs = List<(Group, SmallCents)> where it.size <= 30

test "with the reported lines blanked, a batch has nothing to report" (legs: Legs) {
  var lines = legs.map(((group, cents)) => {
    "{group.name},{if cents < 0 { "-" } else { "" }}0.0{cents.abs()}"
  })

  for imbalance in reconcile(lines.join("\n")).imbalances {
    :remove(removed) = imbalance.remedy else panic("there's no time limit")
    for line in removed { lines[line - 1] = "" }
  }

  expect reconcile(lines.join("\n")) == Report { imbalances: [], unparsed: [] }
}

// No two of these are the same name, though the last two are quoted alike.
const names: List<List<u8>> = [
  concat(["a"]),
  concat(["A"]),
  concat(["a b"]),
  concat(["group"]),
  concat(["a\u{fffd}"]),
  concat(["a", [0xe9]]),
]

table Ending  | text: Str | has_comma: Bool {
  leg         | ",1"      | true
  no_amount   | ","       | true
  third_place | ",1.000"  | true
  third_field | ",a,1"    | true
  name_alone  | ""        | false
  no_comma    | " 1"      | false
}

type NameIndex = Int where 0 <= it < 6
data Line { name: NameIndex, ending: Ending, has_mark: Bool, is_padded: Bool }
type Lines = List<Line> where it.size <= 30

test "a group lists all the unparsed lines that were written for it, and no others" (lines: Lines) {
  var contents = List<u8>()
  for line in lines {
    mark = if line.has_mark { "\u{feff}" } else { "" }
    padding = if line.is_padded { " \t" } else { "" }
    contents.extend(concat([mark, padding, names[line.name], padding, line.ending.text, "\r\n"]))
  }

  for imbalance in reconcile(contents).imbalances {
    var expected = List<Int>()
    for at, line in lines {
      is_its_own = names[line.name] == imbalance.group.bytes
      if is_its_own and line.ending.has_comma and line.ending != :leg { expected.push(at + 1) }
    }

    expect imbalance.unparsed_lines == expected
  }
}

test "an amount by itself is read just as it is in a batch" {
  text = each("-0.05", " -0.05", "12.\t\r", " 1.005 ", "1 000", " ", "\u{a0}1")
  report = reconcile("a,{text}")
  cents = parse_cents(text) catch reason {
    expect report.unparsed.map(each => each.reason) == [LineError.bad_amount(reason)]
    return
  }

  expect report.imbalances.map(each => each.net_cents) == [i128(cents)]
}

test "a file with semicolons and decimal commas isn't passed as clean" {
  report = reconcile("rent;-1200,00\nrent;700,00\n")
  expect report.unparsed.map(each => each.line) == [1, 2]
}

test "a file with spaces and decimal commas isn't passed as clean" {
  report = reconcile("rent -1200,00\nrent 700,00\n")
  expect report.unparsed.map(each => each.line) == [1]
}

test "a group that balances across two joined files has no line removed" {
  expect reconcile("\u{feff}rent,-5\n\u{feff}rent,5\n") == Report { imbalances: [], unparsed: [] }
}

test "with a time limit, a hard group is undecided and the rest is reported"
    with Clock = FakeClock { step: 1 } {
  hard = List.filled_by(
    40,
    at => "hard,{(at * at * at * 1_000_000_007) % 999_999_999_989 - (1 << 39)}\n",
  )
  Fs.files["nightly.csv"] = concat([nightly, "\nhard,x\n", hard.join("")])
  report = BatchFile.read("nightly.csv").find_imbalances_within(50ms)

  expect report.imbalances.map(each => (each.group[..], each.remedy, each.unparsed_lines))
    == [("cards", :remove([6]), []), ("hard", :undecided, [11])]
  expect report.unparsed.map(each => each.line) == [10, 11]
}

fn report_with(contents: Str, options: Options) -> Report {
  BatchFile { contents: copy contents.bytes }.find_imbalances_with(options)
}

test "with no options, the report is the usual one" {
  expect report_with(nightly, Options { time_limit: each(none, some(10s)) }) == reconcile(nightly)
}

test "a cleared line is passed over, and clearing a balanced group's leg changes nothing" {
  time_limit = each(none, some(10s))
  remedies = each(
    ([2, 2, 2], Remedy.remove([6])),
    ([6, 6, 2], Remedy.remove([9])),
    ([9, 6, 6], Remedy.stuck),
  )

  report = report_with(nightly, Options { cleared_lines: copy remedies.0[..], time_limit })
  expect report.imbalances.map(each => (each.group[..], each.net_cents, each.remedy))
    == [("cards", 1000, remedies.1)]
}

test "the lowest cleared number that isn't a leg's line is refused" {
  contents = "group,amount\na,1\n\na,x\na,2\n"
  line = each(Int.min_value(), -2, 0, 1, 3, 4, 6, 7)
  _ = report_with(contents, Options { cleared_lines: [99, 5, line, 2] }) catch refusal {
    expect refusal == NotALeg { line }
    return
  }

  panic("the call wasn't refused")
}

test "no line of an empty file can be cleared" {
  expect report_with("", Options { cleared_lines: [1] }) fails NotALeg { line: 1 }
}

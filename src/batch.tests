import ./amount { Cents }

fn leg(line: Int, group: Str, cents: Cents) -> Leg { Leg { line, group, cents } }

test "legs keep their line numbers past a header and blank lines" {
  batch = parse("\u{feff}Group,Amount\r\nfees,-0.05\r\n\r\n  café 7 ,\t12 \n \nfees,0.05")
  expect batch.legs == [leg(2, "fees", -5), leg(4, "café 7", 1200), leg(6, "fees", 5)]
  expect batch.unparsed.is_empty()
}

test "a file needs no header, and may be empty" {
  expect parse("\u{feff}a,1\n").legs == [leg(1, "a", 100)]
  expect parse(each("", "\n", "group,amount\n"))
    == Batch { legs: [], unparsed: [], unparsed_by_name: Map() }
}

test "a bad line is reported with its reason, and the lines after it are still read" {
  (text, reason) = each(
    ("a 1.00", LineError.not_two_fields),
    ("a,1,000.00", LineError.not_two_fields),
    (",1.00", LineError.bad_group),
    (`"a",1.00`, LineError.bad_group),
    ("a,", LineError.bad_amount(:not_a_number)),
    ("group,amount", LineError.bad_amount(:not_a_number)),
    ("a,1.005", LineError.bad_amount(:too_many_places)),
  )

  contents = "a,1\n{text}\r\na,2\n"
  batch = parse(contents)
  expect batch.legs == [leg(1, "a", 100), leg(3, "a", 200)]
  expect batch.unparsed == [UnparsedLine { line: 2, text, reason }]
}

test "bytes that aren't UTF-8 spoil only their own line" {
  contents = concat(["caf", [0xe9], ",1\na,2"])
  batch = parse(contents)
  expect batch.legs == [leg(2, "a", 200)]
  expect batch.unparsed == [UnparsedLine { line: 1, text: "caf\u{fffd},1", reason: :bad_group }]
}

fn complaint(line: Str) -> Text { "{parse(line).unparsed[0].reason}" }

// Each line has the fault that's named, and all of those in the rows below it.
test complaint {
  `"a"; -1,$99999999999999999999.005,` => "the line isn't a group and an amount with one comma between them"
  `"a"; -1,$99999999999999999999.005`  => "the group has a semicolon, tab or bar, but only a comma may separate fields"
  `"a" -1,$99999999999999999999.005`   => "the group is empty, has a quotation mark or isn't UTF-8"
  "a -1,$99999999999999999999.005"     => "the group's last word looks like a debit, but only a comma may separate fields"
  "a,$99999999999999999999.005"        => "the amount isn't a plain decimal number"
  "a,99999999999999999999.005"         => "the amount has more than two decimal places"
  "a,99999999999999999999.00"          => "the amount's cents don't fit in 64 bits"
}

test "a header is skipped whatever its columns are called" {
  first = each(
    "Settlement Group,Amount (USD)",
    "group, amount",
    `"Group","Amount"`,
    "settlement_id,net_amount",
    "Règlement,Montant en €",
    "グループ,金額",
    "Batch,$",
    ",Amount",
    "Batch 7;a,Value",
    "Column1,Column2",
    "Batch,Amount (ISO 4217)",
    "Группа,Сумма 2027",
  )

  contents = "{first}\nrent,-1200.00"
  expect parse(contents)
    == Batch { legs: [leg(2, "rent", -120_000)], unparsed: [], unparsed_by_name: Map() }
}

test "a header needn't be UTF-8" {
  contents = concat(["R", [0xe8], "glement,", [0xd1, 0xf3, 0xec, 0xec, 0xe0]])
  expect parse(contents).unparsed.is_empty()
}

test "a first line that may be a mistyped leg is reported, just as it is further down" {
  first = each(
    "fx,1.005",
    "rent,99999999999999999999",
    "rent,",
    "rent, - ",
    `"rent",""`,
    `"rent","-5"`,
    "rent,$5",
    "rent,−€5",
    "rent,(5)",
    "rent,1e3",
    "rent,1 000",
    "rent,12OO",
    "rent,O.50",
    "rent,500 dollars",
    "rent,USD 500",
    "rent,руб 500",
    "rent,١٢٠٠",
    "rent,１２００",
    "rent,about 5.00",
    "-1200.00,rent",
    "rent;-5.00;late, again",
    "col1,col2",
  )

  contents = "{first}\n{first}"
  [on_first, on_second] = parse(contents).unparsed else panic("both lines are reported")
  expect on_first == UnparsedLine { ..on_second, line: 1 }
}

test "a first line that names a group with a leg is reported, and listed under that name" {
  first = each("rent,#REF!", "\u{feff} rent\t,Amount\r")
  contents = "{first}\nfees,1\nrent,x\n{each("rent,0", "\u{feff}rent ,-5\r")}"
  batch = parse(contents)
  expect batch.unparsed.map(each => each.line) == [1, 3]
  expect batch.unparsed_by_name == Map.of_pairs([("rent".bytes, [1, 3])])
}

test "only a leg of exactly that name keeps a first line from being the header" {
  contents = "rent,#REF!\n{each("Rent,5", "rent 2,5", "rent,1.005", "rent,5,", "rent")}"
  expect parse(contents).unparsed.all(each => each.line == 2)
}

test "a first line without exactly one comma is reported" {
  text = each("Batch,Value,Reference", "Batch,Value,", "Batch;Value", "Batch")
  expect parse(text).unparsed == [UnparsedLine { line: 1, text, reason: :not_two_fields }]
}

test "a header is only recognized on line 1" {
  contents = "{each("", "Batch,Value", "a,1")}\nBatch,Value"
  expect parse(contents).unparsed.map(each => each.line) == [2]
}

test "a CR by itself doesn't end a line" {
  batch = parse("a,1\ra,-1\r")
  expect batch.legs.is_empty()
  expect batch.unparsed == [UnparsedLine { line: 1, text: "a,1\ra,-1", reason: :not_two_fields }]
}

test "a byte order mark is skipped at the start of a line, and is text anywhere else" {
  expect parse("\u{feff}a,1\n\u{feff}a,2\na\u{feff},3").legs
    == [leg(1, "a", 100), leg(2, "a", 200), leg(3, "a\u{feff}", 300)]
}

test "a name whose last word begins like a debit is reported" {
  contents = "rent -1200,00\nrent 700,00\n-5,00\nrent -1.200,x\n a b  -0x\t,1"
  batch = parse(contents)
  expect batch.legs == [leg(2, "rent 700", 0)]
  expect batch.unparsed.map(each => each.line) == [1, 3, 4, 5]
  expect batch.unparsed.all(each => each.reason == :debit_in_group)
}

test "any other name may have digits and minus signs" {
  name = each("store 12", "eu-1", "store - 12", "a -1 b", "a -x", "-", "a --1", "a\u{a0}-1", "a +1")
  contents = "{name},50"
  expect parse(contents).legs == [leg(1, name, 5000)]
}

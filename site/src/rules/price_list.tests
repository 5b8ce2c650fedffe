import ./helpers { nothing_seen, supply }
import ./model { board_from }

fn advice(rows: Str) -> Text {
  _ = read("{headings.join(",")}\n{rows}") catch error { return "{error}" }
  "It was read."
}

test "what's written reads back" (seed: u32) {
  awkward = [supply(`=Gloves, "XL"`, 1, 2, 3), Details { ..supply("007", 0, 0, 0), offer: none }]
  products = board_from(seed).products.map(product => product.details) + awkward
  expect read("\u{feff}{write(products)}") == products
}

test "a spreadsheet's dollar signs, commas, capitals and empty rows are understood" {
  row = `Gloves,Gloves,"52,000",box,Acme,"$1,008.40",Bolt,Bolt's Gloves, 7.4500 ,0`
  expect read("{headings.join(", ").upper_ascii()}\n{row}\n,,,,,,,,,\n")
    == [supply("Gloves", 52_000, 1008.40, 7.45)]
}

test "any kind of space around a heading or a cell is ignored" {
  pad = each(" ", "\t", "\u{a0}", "\u{202f}", "\u{3000}")
  lines = [headings.join(","), "Gloves,Gloves,5,box,Acme,8.40,,,,", ",,,,,,,,,"]
  padded = lines.map(line => pad + line.replace(",", "{pad},{pad}") + pad)
  expect read(padded.join("\n")) == [Details { ..supply("Gloves", 5, 8.40, 0), offer: none }]
}

test "a row that can't be trusted is refused, with its line" {
  expect advice("A,B,1,,C,2,,,,") == "It was read."
  expect advice("") == "The file has no products in it."
  expect advice(`A,B,1,,C,"8,40",,,,`).starts_with("Line 2: “8,40” isn't an amount")
  expect advice("A,B,1,,C,0.071,,,,").starts_with("Line 2: “0.071” isn't an amount")
  expect advice("A,B,1,,C,-2,,,,").starts_with("Line 2: “-2” isn't an amount")
  expect advice("A,B,1.5,,C,2,,,,").starts_with("Line 2: “1.5” isn't a whole quantity")
  expect advice("A,B,1,,C,2,D,E,1,") == "Line 2: Give the switching cost, even if it's 0."
  expect advice("A,B,1,,C,2,,,,\na,B,1,,C,2,,,,") == "Line 3: “a” is in the file twice."
  expect read("Name,Price\nA,1") fails Mistake {
    advice: "The file has no column called “Category”.",
  }
}

test "a decimal comma after a zero isn't taken for a thousands mark" {
  expect advice(`A,B,1,,C,"0,071",,,,`).starts_with("Line 2: “0,071” isn't an amount")
  expect advice(`A,B,"0,500",,C,1,,,,`).starts_with("Line 2: “0,500” isn't a whole quantity")
}

test "a number with commas is read just if that's how its thousands are written" {
  starts = ["", "0", "+0", "00", "000", "07", "7", "70", "700", "7000"]
  text = each(starts) + each(",", ",5", ",50", ",000", ",050", ",500", ",5000", ",000,500")
  number = text.replace(",", "").to_int() else 0
  if number.with_commas() == text {
    expect quantity(text) == number and amount("${text}.25")?.units == number * 100 + 25
  } else {
    expect quantity(text) fails _
    expect amount("${text}.25") fails _
  }
}

test "no text makes the reader panic" (text: Text, cell: Text) {
  _ = advice(text)
  _ = advice("A,B,\"{cell}\",,C,1,,,,")
  _ = advice("A,B,1,,C,\"{cell}\",,,,")
}

// The products that a row gives with this in one of its cells, or why it's refused.
fn answer(row: Str, column: Int, text: Str) -> Text {
  var cells = row.split(',').list().map(it => "{it}")
  cells[column] = "\"{text}\""
  write(read("{headings.join(",")}\n{cells.join(",")}")) catch error { "{error}" }
}

test "a cell that looks blank gets the same answer as one that is" (picks: List<u8>) {
  for row in ["A,B,1,box,C,2,D,E,3,4", "A,B,1,box,C,2,,,,", ",,,,,,,,,"] {
    for column in 0..headings.size {
      expect answer(row, column, nothing_seen(picks)) == answer(row, column, "")
    }
  }
}

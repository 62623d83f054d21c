import ./samples { Sample }

const analyses = "material,SiO2,CaO,LOI\nquartz,100,,\nwhiting,,56.03,43.97\n"

fn recipe(rows: Str) -> List<Portion> {
  read_portions("material,parts\n{rows}", "parts", read_analyses(analyses))
}

fn refusal(attempt: fn() fails Mistake) -> Text {
  attempt() catch mistake { return "{mistake}" }
  "accepted"
}

fn analyses_refusal(text: Str) -> Text { refusal(() => _ = read_analyses(text)) }
fn recipe_refusal(rows: Str) -> Text { refusal(() => _ = recipe(rows)) }

test "reads a recipe, whatever its capitals, spaces and blank rows" {
  expect recipe(" Whiting , 20.5\r\n,\r\n\r\nQUARTZ,30")
    == samples.recipe([(:whiting, 20.5), (:quartz, 30)])
}

test "reads columns in any order, after a byte-order mark" {
  catalog = read_analyses("\u{feff}Material, loi ,cao\nwhiting,43.97,56.03")
  expect catalog.find("whiting") == Sample.whiting.material()
}

test "reads a Dutch spreadsheet's semicolons and decimal commas" {
  catalog = read_analyses("material;CaO;LOI\r\nwhiting;56,03;43,97\r\n")
  expect read_portions("material;grams\nwhiting;2,5", "grams", catalog)
    == samples.recipe([(:whiting, 2.5)])
  expect refusal(() => _ = read_portions("material;grams\nwhiting;2.500", "grams", catalog))
    == "line 2: grams of whiting is \"2.500\", but with semicolons, write a decimal comma and no points"
}

test "any weight reads back" (weight: Grams) {
  expect recipe("quartz,{weight}")[0].weight == weight
}

test "refuses a malformed weight" {
  cell = each("", "-1", "1.0001", "ten", "5 kg", "1,5", "1000000001", "nan")
  expect recipe_refusal("quartz,\"{cell}\"")
    == "line 2: parts of quartz must be a number from 0 to 1000000000 with at most 3 decimals, not \"{cell}\""
}

test "refuses a malformed percentage, and doesn't take it for an empty cell" {
  cell = each("-", "tr", "<0.1", "-0.1", "0.0001", "0,1", "0.1%", "0 1")
  heading = each("PbO", "LOI")
  expect analyses_refusal("material,SiO2,{heading}\nsand,99.9,\"{cell}\"")
    == "line 2: {heading} of sand must be a number from 0 to 100 with at most 3 decimals, not \"{cell}\""
}

test "names match whatever their capitals, beyond ASCII too" {
  catalog = read_analyses("material,SiO2\nKiezel België,100")
  expect catalog.find("KIEZEL BELGIË")?.name == "Kiezel België"
  expect catalog.find(each("Kiezel Belgie", "Kiezel", "")) is none
  expect analyses_refusal("material,SiO2\nBelgië,100\nBELGIË,99")
    == "line 3: BELGIË is listed twice"
}

test "a kind is spelled and ordered as it first appears" {
  catalog = read_analyses("material,SiO2,KIND\na,100,Sand\nb,100,\nc,100, België \nd,100,SAND")
  expect ["a", "b", "c", "d"].map(name => catalog.find(name)?.kind else "none")
    == ["Sand", "none", "België", "Sand"]
  expect catalog.subjects().map(subject => subject.label()).join(" ") == "Sand België a b c d"
}

test "refuses a malformed recipe" {
  expect recipe_refusal("quarts,1") == "line 2: quarts has no analysis"
  expect recipe_refusal("quartz,1\n\nQuartz,2") == "line 4: Quartz is listed twice"
  expect recipe_refusal("quartz,1,5") == "line 2: expected 2 cells, but found 3"
  expect recipe_refusal("quartz") == "line 2: expected 2 cells, but found 1"
  expect recipe_refusal(",1") == "line 2: the material has no name"
  expect recipe_refusal("\"quartz,1").starts_with("line 2: ")
  expect refusal(() => _ = read_portions("material,kg", "grams", read_analyses(analyses)))
    == "line 1: the columns must be \"material\" and \"grams\""
}

test "refuses a column that it would have to skip" {
  expect refusal(() => _ = read_portions("material,grams,unit", "grams", read_analyses(analyses)))
    == "line 1: the columns must be \"material\" and \"grams\""
}

test "refuses malformed analyses" {
  expect analyses_refusal("") == "line 1: the file is empty"
  expect analyses_refusal("quartz,100") == "line 1: the first column must be headed \"material\""
  expect analyses_refusal("material,Si02")
    .starts_with("line 1: \"Si02\" isn't LOI or one of Li2O, ")
  expect analyses_refusal("material,CaO,cao") == "line 1: there are two columns for cao"
  expect analyses_refusal("material,kind,CaO,Kind") == "line 1: there are two columns for Kind"
  expect analyses_refusal("material,LOI,loi") == "line 1: there are two columns for loi"
  expect analyses_refusal("material,CaO\nlime,101")
    == "line 2: CaO of lime must be a number from 0 to 100 with at most 3 decimals, not \"101\""
  expect analyses_refusal("material,CaO\nwhiting,56.03")
    == "line 2: the oxides and LOI of whiting add up to 56.03%, and not to about 100%"
}

test "damaged analyses are read or refused, without a panic" (position: u16, new_byte: u8?) {
  var bytes = copy analyses.bytes
  index = Int(position) % bytes.size
  if new_byte is some(byte) { bytes[index] = byte } else { bytes.truncate(index) }
  _ = analyses_refusal(bytes.utf8_lossy())
}

// Reads the printed report as an operator would, for the tests. It has to stay apart from the code
// that lays the report out.
import ./station { Station }

pub data Printout {
  table: Section<PrintedStage>,
  met: Section<MetDemand>,
  unmet: Section<UnmetDemand>,
  sequence: Section<PrintedStage>,
  followed: Section<FollowedDemand>,
}

// All three are empty for a section that isn't printed.
pub data Section<Row> {
  text: Text,
  rows: List<Row>,
  notes: Text,  // What comes after the title and any table.
}

// A flow that's promised, the pumps and speeds for it, and the delivery and power that are stated.
pub data Instruction { flow: F64, speeds: List<(Int, F64)>, delivered: Text, power: Text }

pub fn Instruction.pumps(self) -> List<Int> { @speeds.map(((at, _)) => at) }

pub data PrintedStage { first: Instruction, last: Instruction, up_to: Text }

pub data PumpFigures { at: Int, flow: Text, power: Text }

// Its lines have one space between words.
pub data MetDemand { told: Instruction, pumps: List<PumpFigures>, lines: List<Text> }

pub data UnmetDemand { demand: F64, reach: F64? }

// `at` is a position in the sequence.
pub data FollowedDemand { told: Instruction, at: Int }

pub fn Printout.read(station: Station, report: Str) -> Printout {
  var text: Text = report
  followed = cut_last_section(edit text, "\nThe controller, following the demands\n")
  sequence = cut_last_section(edit text, "\nController sequence, ")
  unmet = section(cut_last_section(edit text, "\nDemands that can't be met\n"))
  met = section(cut_last_section(edit text, "\nDemands\n"))
  Printout {
    table: section(text).map(words => read_stage(station, words)),
    met: met.with_rows(read_met(station, met.rows)),
    unmet: unmet.with_rows(unmet.notes.lines().map(line => read_unmet(words_of(line)))),
    sequence: section(sequence).map(words => read_stage(station, words)),
    followed: section(followed).map(words => read_followed(station, words)),
  }
}

// The staging table's top flow, or 0 if it has no stages.
pub fn Printout.top(self) -> F64 { @table.rows.last()?.last.flow else 0.0 }

// The controller's average power, and that of the cheapest plans.
pub fn Printout.averages(self) -> (Text, Text)? {
  words = words_of(try @followed.notes.cut_text("Average power:").1)
  (words[0], words[3])
}

pub fn number(word: Str) -> F64 {
  word.trim_suffix(",").to_float() else panic("{word} isn't a number")
}

type Words = List<Text>

fn words_of(line: Str) -> Words { line.words().map(word => "{word}") }

fn cut_last_section(edit text: Text, title: Str) -> Text {
  start = text.find_bytes(title) else return ""
  found: Text = text[start..]
  text.truncate(start)
  found
}

// A blank line follows the title, and another any table. A table has two lines of headings.
fn section(text: Str) -> Section<Words> {
  body = text.cut_text("\n\n").1 else ""
  if body.words().first() is not some("Stage" | "Demand") {
    return Section { text, rows: [], notes: body }
  }

  (table, notes) = body.cut_text("\n\n")
  Section { text, rows: table.lines()[2..].map(words_of), notes: notes else "" }
}

fn Section.with_rows<Row, Other>(self, take rows: List<Other>) -> Section<Other> {
  Section { text: @text, rows, notes: @notes }
}

fn Section.map<Row, Other: Owned>(self, read_row: fn(Row) -> Other) -> Section<Other> {
  @with_rows(@rows.map(read_row))
}

fn read_stage(station: Station, words: [Text]) -> PrintedStage {
  var at = 3
  delivered = read_span(words, edit at)
  power = read_span(words, edit at)
  var first = Instruction {
    flow: number(words[1]),
    speeds: [],
    delivered: delivered.0,
    power: power.0,
  }

  var last = Instruction {
    flow: number(words[2]),
    speeds: [],
    delivered: delivered.1,
    power: power.1,
  }

  while at < words.size {
    pump = position_of(station, words[at])
    at += 1
    speeds = read_span(words, edit at)
    first.speeds.push((pump, number(speeds.0)))
    last.speeds.push((pump, number(speeds.1)))
  }

  PrintedStage { first, last, up_to: words[2] }
}

// Reads "1 to 2", or "1" for both ends, and moves past it.
fn read_span(words: [Text], edit at: Int) -> (Text, Text) {
  size = if words.get(at + 1) == "to" { 3 } else { 1 }
  at += size
  (words[at - size], words[at - 1])
}

// A demand has a row for each pump, and the first starts with the figures for the whole station.
fn read_met(station: Station, rows: [Words]) -> List<MetDemand> {
  var found = List<MetDemand>()
  for words in rows {
    if words[0].to_float() is some(flow) {
      told = Instruction { flow, speeds: [], delivered: words[1], power: words[3] }
      found.push(MetDemand { told, pumps: [], lines: [] })
    }

    edit latest = found.last() else panic("a pump's row comes after its demand")
    latest.lines.push(words.join(" "))
    if words.last() == "(none)" { continue }
    [name, speed, flow, _, power] = words.last_items(5) else panic("a pump has five columns")
    at = position_of(station, name)
    latest.told.speeds.push((at, number(speed)))
    latest.pumps.push(PumpFigures { at, flow, power })
  }

  found
}

fn read_unmet(words: [Text]) -> UnmetDemand {
  reach = words.find("only").map(at => number(words[at + 1]))
  UnmetDemand { demand: number(words[0]), reach }
}

fn read_followed(station: Station, words: [Text]) -> FollowedDemand {
  var told = Instruction {
    flow: number(words[0]),
    speeds: [],
    delivered: words[2],
    power: words[3],
  }

  for at in 5..words.size by 2 {
    told.speeds.push((position_of(station, words[at - 1]), number(words[at])))
  }

  FollowedDemand { told, at: (words[1].to_int() else panic("it's a stage's number")) - 1 }
}

fn position_of(station: Station, name: Str) -> Int {
  station.pumps.find_where(pump => pump.name == name) else panic("there's no pump {name}")
}

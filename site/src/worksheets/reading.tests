// Reads a worksheet back from its CSV file, as someone who wasn't at the meeting would.
import csv
import ../rules/review { Review }
import ../rules/station { alder_fen }
import ../rules/survey { Survey }
import ./worksheet { Worksheet }

// The tables are keyed by their titles, and their headings are left out.
pub data Paper { facts: List<(Text, Text)>, tables: Map<Text, List<List<Text>>> }

pub fn Paper.new(file: Str) -> Paper {
  text = file.strip_prefix("\u{feff}") else panic("the file begins with a byte-order mark")
  var blocks: List<List<List<Text>>> = [[]]
  for row in csv.rows(text, ',') {
    if row == ["", ""] { blocks.push([]) } else { blocks[blocks.size - 1].push(row) }
  }

  var paper = Paper { facts: blocks[0].map(row => (row[0], row[1])), tables: Map() }
  for block in blocks[1..] {
    paper.tables[block[0][0]] = block[if block[0][1] == "None" { 1 } else { 2 }..]
  }

  paper
}

// Exports every worksheet of a review, and reads each one back.
pub fn full_set(review: Review) -> List<Paper> {
  survey = Survey(alder_fen, review)
  papers = survey.summaries.map(summary => Paper(Worksheet(survey, summary).to_csv()))
  expect papers.size == review.sections.size
  papers
}

pub fn Paper.all(self, label: Str) -> List<Text> {
  @facts.filter(it => it.0 == label).map(it => it.1)
}

pub fn Paper.one(self, label: Str) -> Text {
  [text] = @all(label) else panic("a worksheet has this fact once")
  text
}

pub fn Paper.segments(self) -> List<Int> { segments_in(@one("Pipe segments")) }

// The segments in text such as "G-100.1–3, G-101.2".
pub fn segments_in(text: Str) -> List<Int> {
  var segments = List<Int>()
  for run in text.split_text(", ") {
    (line, some(places)) = run.cut('.') else panic("an id has a line and a place")
    (first, last) = places.cut_text("–")
    for place in number(first)..=number(last else first) {
      segments.push(
        alder_fen.find_segment("{line}.{place}") else panic("the station has that segment")
      )
    }
  }

  segments
}

fn number(text: Str) -> Int { text.to_int() else panic("a place is a number") }

// Each branch is written as in "Odorant injection (O-602.1–2)".
pub fn Paper.unassigned(self) -> List<Int> {
  text = @one("Unassigned in station")
  if text == "None" { return [] }
  text.split_text("; ")
    .list()
    .flat_map(
      branch => segments_in(
        branch.cut('(').1?.strip_suffix(")") else panic("a branch lists its pipe")
      )
    )
}

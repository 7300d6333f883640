// A whole file of sentences, each either analyzed or reported.
import scan
import ./analysis { Analysis }
import ./notation
import ./rules { Rules }
import ./words { Word }

pub data Entry {
  title: Text?,
  number: Size,  // its place in the file, from 1
  words: List<Word>,
  analysis: Analysis?,  // none if it was reported
}

pub data Document { entries: List<Entry>, reports: List<Text> }

pub fn Entry.heading(self) -> Text { @title else "Sentence {@number}" }

spec fn is_entry_for(entry: Entry, sentence: notation.Sentence, rules: Rules) -> Bool {
  entry.title == sentence.title
    and entry.words == sentence.words
    and if entry.analysis is some(found) {
      analysis.analyze(sentence, rules) returns own and identical(found, own)
    } else {
      analysis.analyze(sentence, rules) fails _
    }
}

// Fails with a scan.ParseError if the brackets themselves can't be read.
pub fn read(file_name: Str, text: Str, rules: Rules) -> Document {
  // Each sentence of the file has an entry, in order.
  claim if succeeds {
    sentences = notation.parse(text)
    result.entries.size == sentences.size
      and every at, entry in result.entries { is_entry_for(entry, sentences[at], rules) }
  }

  // There's a report for each one that has no links, and none if they all have.
  claim if succeeds {
    refused = result.entries.count(entry => entry.analysis is none)
    result.reports.size >= refused and (refused > 0 or result.reports.size == 0)
  }

  lines = scan.LineIndex.new(text)
  var entries = List<Entry>(), reports = List<Text>()
  for at, sentence in notation.parse(text) {
    var entry = Entry {
      title: sentence.title,
      number: at + 1,
      words: sentence.words,
      analysis: none,
    }

    entry.analysis = some(analysis.analyze(sentence, rules)) catch refusal {
      for problem in refusal.problems {
        place = lines.position(problem.offset)
        reports.push(
          "{file_name}:{place.line}:{place.column}: {entry.heading()}: {problem.message}"
        )
      }

      none
    }

    entries.push(entry)
  }

  Document { entries, reports }
}

// Writes each sentence under its heading, with a blank line between sentences.
pub fn Document.text(self, body: fn(Analysis) -> Text) -> Text {
  @entries
    .map(entry => {
      lines = if entry.analysis is some(found) { body(found) } else { "  (not analyzed)\n" }
      "{entry.heading()}\n{lines}"
    })
    .join("\n")
}

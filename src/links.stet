// The table of links, with a row for each word.
import ./analysis { Analysis }
import ./columns

pub fn text(found: Analysis) -> Text {
  claim columns.prints(result, rows(found))

  columns.align(rows(found))
}

fn rows(found: Analysis) -> List<List<Text>> {
  claim result.size == found.words.size
  claim every at, word in found.words {
    result[at][0] == word.id() and result[at][1] == word.shown()
  }

  // A row names the word that its own depends on, and only the root's says "root".
  claim every at, head in found.tree.heads {
    if head is some(word) {
      result[at][2] == "→ {found.words[word].id()} {found.words[word].shown()}"
    } else {
      result[at][2] == "root"
    }
  }

  claim every at, function in found.functions { result[at][3] == function.text() }

  List.filled_by(found.words.size, at => row(found, at))
}

fn row(found: Analysis, at: Size) -> List<Text> {
  word = found.words[at]
  [word.id(), word.shown(), head_text(found, at), found.functions[at].text()]
}

// Returns "→ 3 λόγος" or "root".
pub fn head_text(found: Analysis, at: Size) -> Text {
  head = found.tree.heads[at] else return "root"
  "→ {found.words[head].id()} {found.words[head].shown()}"
}

// Keeps each tag in some text on one line, where a browser would split it at its hyphen.

data Piece { text: Text, is_tag: Bool = false }

pub view WithWholeTags(text: Str) {
  for i, piece in pieces(text) key i {
    if piece.is_tag { <span class="whole">{piece.text}</span> } else { {piece.text} }
  }
}

// A tag is up to three capitals, a hyphen and three digits, and so is a line's number. No piece
// that's kept whole is longer than that.
fn pieces(text: Str) -> List<Piece> {
  var found = List<Piece>(), done = 0
  for hyphen, byte in text.bytes {
    end = hyphen + 4
    if byte != '-' or end > text.size { continue }
    var start = hyphen
    while start > max(hyphen - 3, 0) and text[start - 1] is 'A'..='Z' { start -= 1 }
    if start == hyphen or not text.bytes[hyphen + 1..end].all(it => it.is_digit()) { continue }
    found.push(Piece { text: text[done..start] })
    found.push(Piece { text: text[start..end], is_tag: true })
    done = end
  }

  found.push(Piece { text: text[done..] })
  found.filter(it => not it.text.is_empty())
}

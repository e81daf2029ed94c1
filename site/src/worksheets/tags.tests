import ../rules/station { alder_fen }

fn tags_in(text: Str) -> List<Text> { pieces(text).filter(it => it.is_tag).map(it => it.text) }

expect alder_fen.fittings.all(it => tags_in(it.tag) == [it.tag])
expect tags_in("At PSV-601, G-502.5, tie-in 3-100, É-100, A-12é and HV-30") == ["PSV-601", "G-502"]

test "the pieces are all of the text" (parts: List<Text>) {
  text = parts.join(each("HV-308", "-", "A-1"))
  expect pieces(text).map(it => it.text).join("") == text
}

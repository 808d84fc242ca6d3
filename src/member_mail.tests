test "each kind of letter is read and saved just as earlier releases did" {
  (kind_field, kind): (Str, Kind) =
    each(("", :change), (`"kind":"appeal",`, :appeal), (`"kind":"late_gap",`, :late_gap))
  saved = `{"member_id":"ann",` + kind_field + `"text":"Hello"}`
  letter = Letter { member_id: "ann", kind, text: "Hello" }
  expect json.decode_saved<Letter>(saved) == letter and json.encode(letter) == saved
}

test "a letter that an earlier release left waiting is read as the kind that it was" {
  (kind_field, kind): (Str, Kind) =
    each(("", :change), (`"kind":"appeal",`, :appeal), (`"kind":"late_gap",`, :late_gap))
  saved = `{"member_id":"ann",` + kind_field + `"text":"Hello"}`
  expect json.decode_saved<Letter>(saved) == Letter { member_id: "ann", kind, text: "Hello" }
}

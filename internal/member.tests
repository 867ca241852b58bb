import ./samples { index_of }

// The forms of a sequence that keep the rules.
fn right_forms(sequence: Str) -> List<Text> {
  index = index_of("abcdefgh")
  divided = divide(index, sequence, Size.largest()) else panic("there's no budget")
  var forms = List<Text>()
  if Member.plain(copy sequence.bytes).keeps_rules(index) { forms.push("plain") }
  if Member.divided(divided).keeps_rules(index) { forms.push("divided") }
  forms
}

test right_forms {
  ""      => ["divided"]
  "a"     => ["plain"]
  "ab"    => ["divided"]  // A tie.
  "abc"   => ["divided"]
  "abcX"  => ["plain"]
  "abcdX" => ["divided"]
}

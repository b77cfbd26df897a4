import json { Json }
import roa { Prefix }

data Export is Json { prefix: Prefix }

test "a prefix is a string in JSON, and is written back as it was" {
  text = each("10.0.1.0/24", "2001:db8::1/128")
  exported = `{"prefix":"` + text + `"}`
  read = json.decode<Export>(exported)
  expect read.prefix == Prefix.parse(text)
  expect json.encode(read) == exported
}

test "a field that isn't exactly one block is refused" {
  field = each(`"10.0.1.0"`, `"2001:db8::"`, `"10.1.2.3/8"`, `" 10.0.1.0/24"`, `""`, "24", "null")
  expect json.decode<Export>(`{"prefix":` + field + "}") fails json.Error { path: "prefix", .. }
}

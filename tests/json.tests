import addr
import json { Json }
import roa { Prefix }

data Export is Json { prefix: Prefix }

test "a prefix is a string in JSON, and is written back as it was" {
  text = each("10.0.1.0/24", "2001:db8::1/128")
  exported = `{"prefix":"` + text + `"}`
  read = json.decode<Export>(exported)
  expect read.prefix == Prefix.parse(text)
  expect json.encode(read) == exported
}

test "a field that isn't exactly one block is refused" {
  field = each(`"10.0.1.0"`, `"2001:db8::"`, `"10.1.2.3/8"`, `" 10.0.1.0/24"`, `""`, "24", "null")
  expect json.decode<Export>(`{"prefix":` + field + "}") fails json.Error { path: "prefix", .. }
}

test "a refusal says which field it was, and shows what a prefix looks like" {
  expect json.decode<Export>(`{"prefix":"10.0.1.0"}`) fails problem
    and "{problem}" == `"prefix": must be a prefix, such as 192.0.2.0/24 or 2001:db8::/32`
}

data Inventory is Json { held: List<Prefix> }

test "a list of prefixes is written back as they print, and a refusal says which item it was" {
  read = json.decode<Inventory>(`{"held":["10.0.0.0/8","2001:DB8:0::/48"]}`)
  expect json.encode(read) == `{"held":["10.0.0.0/8","2001:db8::/48"]}`
  expect json.decode<Inventory>(`{"held":["10.0.0.0/8","10.0.1.0"]}`) fails json.Error {
    path: "held[1]",
    ..,
  }
}

test "any prefix reads back from JSON" (first: addr.Addr, length: roa.Length) {
  prefix = Prefix.from_net(addr.Net.new(first, length) else return)
  expect json.encode(Export { prefix }) == `{"prefix":"` + "{prefix}" + `"}`
  expect json.decode<Export>(json.encode(Export { prefix })).prefix == prefix
}

fn expect_read_as_text_is(text: Str) {
  parsed: Prefix? = Prefix.parse(text) catch _ { none }
  read: Prefix? = json.decode<Export>(`{"prefix":` + json.quote(text) + "}").prefix catch _ { none }
  expect read == parsed
}

test "any text is read or refused just as it is outside JSON" (text: Text) {
  expect_read_as_text_is(text)
}

test "so is any address, with a length or without" (first: addr.Addr, length: u8) {
  start = if addr.Net.new(first, length) is some(net) { net.first } else { first }
  address = each("{start}", "{first}")
  expect_read_as_text_is(address + each("", "/", "/{length}", "/0{length}", "/{length} ", "/32"))
}

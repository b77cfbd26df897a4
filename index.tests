import ./tests/written { prefixes }

fn covering(blocks: Str, wanted: Str) -> Text {
  found = Index.new(Set.of(prefixes(blocks))).covering(Prefix.parse(wanted))
  found.map(block => "{block}").join(" ")
}

expect covering("", "10.0.0.0/8") == ""
expect covering("10.0.0.0/8", "10.0.0.0/8") == "10.0.0.0/8"
expect covering("10.0.0.0/9 9.0.0.0/8 11.0.0.0/8", "10.0.0.0/8") == ""

test "a cover is found behind blocks that aren't covers" {
  blocks = "10.1.1.0/24 10.0.0.0/8 10.1.0.0/16 10.2.0.0/15 0.0.0.0/0 10.2.0.0/24 9.0.0.0/8"
  expect covering(blocks, "10.3.0.0/24") == "10.2.0.0/15 10.0.0.0/8 0.0.0.0/0"
}

test "the families are kept apart" {
  expect covering("0.0.0.0/0 10.0.0.0/8", "a00::/16") == ""
  expect covering("::/0 a00::/8", "10.0.0.0/16") == ""
  expect covering("0.0.0.0/0 ::/0", "::/0") == "::/0"
}

test "every set of a few blocks gives the covers that a plain search does" {
  blocks = prefixes(
    "0.0.0.0/0 255.255.255.255/32 ::/0 ::/63 ::/64 ::/65 ::8000:0:0:0/65 0:0:0:1::/64 "
      + "0:0:0:1::1/128 8000::/1 8000::/64"
  )

  for members in 0..(1 << blocks.size) {
    var chosen = Set<Prefix>()
    for at, block in blocks {
      if (members >> at) & 1 == 1 { chosen.add(block) }
    }

    made = Index.new(chosen)
    for wanted in blocks {
      expect Set.of(made.covering(wanted)) == chosen.filter(block => block.covers(wanted))
    }
  }
}

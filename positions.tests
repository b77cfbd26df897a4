import ./tests/written

fn covers_of(authorizations: Str, wanted: Str) -> Covers {
  roas = written.authorizations(authorizations)
  Positions.new(roas).covers_of(Prefix.parse(wanted))
}

test "the first and the last cover are found, whichever prefixes they have" {
  roas = "AS1 11.0.0.0/8, AS1 10.0.0.0/16, AS1 10.0.0.0/8, AS2 10.0.0.0/16, AS1 10.0.0.0/25"
  expect covers_of(roas, "10.0.0.0/24")
    == Covers { blocks: written.prefixes("10.0.0.0/16 10.0.0.0/8"), first: 1, last: 3 }
  expect covers_of(roas, "10.1.0.0/16")
    == Covers { blocks: written.prefixes("10.0.0.0/8"), first: 2, last: 2 }
}

test "with no cover, the first is past the end and the last is before the start" {
  expect covers_of("", "10.0.0.0/8") == Covers { blocks: [], first: 0, last: -1 }
  expect covers_of("AS1 10.0.0.0/9", "10.0.0.0/8") == Covers { blocks: [], first: 1, last: -1 }
}

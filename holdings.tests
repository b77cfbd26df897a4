fn holds(held: [Str], wanted: Str) -> Bool {
  Holdings.new(held.map(Prefix.parse)).contains(Prefix.parse(wanted))
}

test "a holding contains itself and what's inside it" {
  expect holds(["10.0.0.0/8"], each("10.0.0.0/8", "10.200.0.0/16", "10.255.255.255/32"))
  expect not holds(["10.0.0.0/8"], each("10.0.0.0/7", "11.0.0.0/8", "9.255.255.255/32"))
}

expect not holds([], "0.0.0.0/0")
expect holds(["::/0"], "ffff::1/128")
expect not holds(["::/0"], "10.0.0.0/8")
expect not holds(["0.0.0.0/0"], "::ffff:10.0.0.0/104")

test "several holdings can fill a block between them, in any order" {
  held: List<Str> = ["10.0.0.0/24", "10.0.1.0/24", "10.0.2.0/23"]
  expect holds(each(held, held.reversed()), "10.0.0.0/22")
  expect not holds(held, "10.0.0.0/21")
}

test "a block with a gap in it isn't held" {
  expect not holds(["10.0.0.0/24", "10.0.2.0/23", "10.0.1.0/25"], "10.0.0.0/22")
  expect not holds(["10.0.1.0/24", "10.0.2.0/24"], each("10.0.0.0/23", "10.0.2.0/23"))
}

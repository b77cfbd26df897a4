// Announcements, and the authorizations that make them valid.

import ./prefix { Length, Prefix, precedes, start_alike }

// An autonomous system's number.
pub type Origin = u32

pub data Announcement { origin: Origin, prefix: Prefix }

Announcement is Shown {
  fn text(self) -> Text {
    claim result == "AS" + decimal(@origin) + " " + @prefix.cidr_text()

    "AS{@origin} {@prefix}"
  }
}

// Lets `origin` announce `prefix`, and any block inside it that's no longer than `max_length`.
pub data Authorization { origin: Origin, prefix: Prefix, max_length: Length }
  where prefix.length <= max_length <= prefix.family.width

Authorization is Shown {
  fn text(self) -> Text {
    claim result == "AS" + decimal(@origin) + " " + @prefix.cidr_text() + "-" + decimal(@max_length)

    "AS{@origin} {@prefix}-{@max_length}"
  }
}

// Text that isn't an authorization.
pub data BadAuthorization { entry: Text }

BadAuthorization is Shown {
  fn text(self) -> Text {
    claim appears_at(result, "\"" + @entry + "\" isn't an authorization", 0)

    "\"{@entry}\" isn't an authorization, such as AS64500 192.0.2.0/24-24"
  }
}

// Reads the form that an authorization prints in, such as AS64500 10.0.0.0/23-24. Without the dash
// and the maximum length, the maximum is the prefix's own length.
pub fn Authorization.parse(text: Str) -> Authorization fails BadAuthorization {
  claim if succeeds { result.is_written_as(text) }
  claim every roa: Authorization {
    if roa.is_written_as(text) { succeeds and result == roa }
  }

  claim if fails BadAuthorization { entry } { entry == text }
  claim never panics

  read_authorization(text) else fail BadAuthorization { entry: text }
}

fn read_authorization(text: Str) -> Authorization? {
  claim if result is some(roa) { roa.is_written_as(text) }
  claim every roa: Authorization {
    if roa.is_written_as(text) { result == roa }
  }

  claim never panics

  (origin_text, rest) = (try text.strip_prefix("AS")).cut(' ')
  (prefix_text, max_text) = (try rest).cut('-')
  origin = try Origin.of(try read_number(origin_text))
  block = Prefix.parse(prefix_text) catch _ { return none }
  max_length = if max_text is some(digits) { try read_number(digits) } else { block.length }
  if not (block.length <= max_length <= block.family.width) { return none }
  Authorization { origin, prefix: block, max_length }
}

// Reads a number just as it prints, with no sign or leading zero.
fn read_number(digits: Str) -> Int? {
  claim if result is some(number) { number >= 0 and digits == decimal(number) }
  claim every number: Int {
    if number >= 0 and digits == decimal(number) { result == number }
  }

  proof one_decimal(digits)
  if digits.size > 1 and digits[0] == '0' { return none }
  digits.parse_digits(10)
}

// The text is what this prints as, but the prefix may be written in any way that `Prefix.parse`
// reads it, and a maximum length that's the prefix's own may be left out.
pub spec fn Authorization.is_written_as(self, text: Str) -> Bool {
  written = (text.cut(' ').1 else "").cut('-').0
  front = "AS" + decimal(@origin) + " " + written
  Prefix.parse(written) returns block
    and block == @prefix
    and (text == front + "-" + decimal(@max_length)
      or (text == front and @max_length == @prefix.length))
}

// Returns whether this authorization makes the announcement valid, by the rule of RFC 6811. One for
// AS0 makes nothing valid.
pub fn Authorization.admits(self, route: Announcement) -> Bool {
  // Every proof about a plan rests on this function, so its claim doesn't use `covers` or a mask.
  claim result
    == (route.origin == @origin
      and route.origin != 0
      and route.prefix.family == @prefix.family
      and @prefix.length <= route.prefix.length <= @max_length
      and start_alike(@prefix.address, route.prefix.address, @prefix.length))

  // A validator drops a route from origin 0 (RFC 7607), and reads an authorization for AS0 as
  // "don't route this" (RFC 6483).
  claim if result { route.origin != 0 and @origin != 0 }

  if @origin == 0 { return false }
  @origin == route.origin and @prefix.covers(route.prefix) and route.prefix.length <= @max_length
}

// None of these has origin 0, which no authorization admits.
pub spec fn can_be_admitted(announced: Set<Announcement>) -> Bool {
  every route in announced { route.origin != 0 }
}

// The authorizations admit each of these announcements, and no other.
pub spec fn admit_exactly(roas: [Authorization], announced: Set<Announcement>) -> Bool {
  every route: Announcement {
    announced.has(route) == any roa in roas { roa.admits(route) }
  }
}

// The order is by origin, and then by prefix. Nothing comes before itself, so a list that's in this
// order has no repeats.
pub spec fn comes_before(a: Announcement, b: Announcement) -> Bool {
  if a.origin != b.origin { a.origin < b.origin } else { precedes(a.prefix, b.prefix) }
}

pub spec fn are_in_order(listed: [Announcement]) -> Bool {
  every j in 0..listed.size {
    every i in 0..j { comes_before(listed[i], listed[j]) }
  }
}

// Each authorization sorts as the announcement of its own prefix does.
pub spec fn roas_are_in_order(roas: [Authorization]) -> Bool {
  every j in 0..roas.size {
    every i in 0..j { comes_before(roas[i].top(), roas[j].top()) }
  }
}

internal fn Authorization.top(self) -> Announcement {
  Announcement { origin: @origin, prefix: @prefix }
}

pub fn sorted(announced: Set<Announcement>) -> List<Announcement> {
  claim every route: Announcement { result.has(route) == announced.has(route) }
  claim result.all_distinct(route => route)
  claim are_in_order(result)

  announced.keys().sorted_by(route => (route.origin, route.prefix.sort_key()))
}

internal fn Announcement.parent(self) -> Announcement? {
  Announcement { origin: @origin, prefix: try @prefix.parent() }
}

internal fn Announcement.halves(self) -> (Announcement, Announcement)? {
  (lower, upper) = try @prefix.halves()
  (Announcement { origin: @origin, prefix: lower }, Announcement { origin: @origin, prefix: upper })
}

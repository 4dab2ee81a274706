import codec
import sha256
import test_tabs { css, open_tab }
import ./reading { figure, gardens, ranking, street_name }

test "an address reads back from its slug" (address: Address) {
  expect parse(address.slug()) == address
}

test "a slug that names no street is refused" {
  expect parse(each("", "street", "street-", "street-0", "street-16", "street-x", "road-1")) is none
  expect parse(each("day-2027-02-30", "day-", "lot-0", "lot-1000000")) is none
}

// All that makes a street the same puzzle: a line for its name, its par and its hedges, and then
// one for each household, with what it has and its ranking.
fn outline(slug: Str) -> List<Text> {
  puzzle = (parse(slug) else panic("the slug names no street")).puzzle()
  street = puzzle.street
  hedges = street.hedges.map(it => "{it.low}-{it.high}").join(" ")
  var lines: List<Text> = [
    "{puzzle.name}, par {puzzle.par()}, hedges {hedges}, {street.spare_hedges} spare",
  ]
  for house, ornament in street.ornaments {
    lines.push("{ornament.name}: {street.rankings[house].map(it => it.name).join(" ")}")
  }

  lines
}

fn checksum(slugs: [Text]) -> Text {
  codec.hex(sha256.sha256(slugs.flat_map(slug => outline(slug)).join("\n"))[..8])
}

// If one of the tests below fails, a change has put another street behind links that people have
// shared, or behind results that they've saved. Mend the change, and not the test.
test "a link that someone has shared keeps its street" {
  expect outline("lot-42") == [
    "Snoop Terrace, par 2, hedges 3-4, 1 spare",
    "windmill: fountain toadstool cat windmill gnome flamingo globe",
    "gnome: globe windmill gnome flamingo fountain toadstool cat",
    "toadstool: toadstool flamingo gnome cat globe fountain windmill",
    "flamingo: fountain cat gnome toadstool flamingo windmill globe",
    "cat: flamingo cat fountain globe gnome toadstool windmill",
    "globe: windmill fountain gnome cat flamingo toadstool globe",
    "fountain: gnome fountain toadstool windmill globe cat flamingo",
  ]
}

test "a day keeps its street" {
  expect outline("day-2027-01-09") == [
    "Snoop Row, par 3, hedges 3-4, 1 spare",
    "globe: gnome flamingo globe fountain windmill duck",
    "duck: windmill gnome globe fountain duck flamingo",
    "windmill: windmill flamingo fountain gnome globe duck",
    "gnome: globe duck flamingo gnome windmill fountain",
    "fountain: globe windmill fountain gnome flamingo duck",
    "flamingo: windmill gnome fountain globe duck flamingo",
  ]
}

// One street would miss a change to what counts as a good puzzle, which alters only some.
test "the village, 100 lots, 100 days and the furthest addresses all keep their streets" {
  set_time_limit(120s)
  new_year = Date.parse("2027-01-01") else panic("that's a date")
  days = List.filled_by(100, i => "day-{new_year.plus_days(i) else panic("that's a date")}")
  expect checksum(List.filled_by(15, i => "street-{i + 1}")) == "3fb030070c2504b6"
  expect checksum(List.filled_by(100, i => "lot-{i + 1}")) == "53181601e263ef24"
  expect checksum(days) == "47d9f22fe41ac050"
  expect checksum(["lot-999999", "day-0000-01-01", "day-1969-12-31", "day-9999-12-31"])
    == "9f4fbd13b14123d5"
}

// The tests above run as native code, and a browser has to draw the same random numbers.
test "a link opens that same street in the browser" with test_tabs {
  slug = each("lot-42", "lot-999999", "day-2027-01-09", "day-1969-12-31")
  tab = open_tab("/#{slug}")
  name = street_name(tab)
  hedge = (tab.attribute(css(".hedge"), "data-fence") else "").replace(" ", "-")
  spares = if tab.count(css("#spare")) > 0 { figure(tab, "spare") } else { 0 }
  var lines: List<Text> = ["{name}, par {figure(tab, "par")}, hedges {hedge}, {spares} spare"]
  for house, ornament in gardens(tab) {
    lines.push("{ornament.name}: {ranking(tab, house).join(" ")}")
  }

  expect lines == outline(slug) and tab.address() == "/#{slug}"
}

import ./faults { Faults }

fn layout_of(zones: Str) -> Layout { json.decode<Layout>("\{\"zones\":[{zones}]}") }

const fan: Str = `{"name":"f","rated_max":10}`

fn zone(name: Str, required: Int = 10, fans: Str = fan, reaches: Str = "") -> Text {
  "\{\"name\":\"{name}\",\"required\":{required},\"fans\":[{fans}],\"reaches\":\{{reaches}}}"
}

test "a zone's own fans have to meet its requirement" {
  expect Faults {}.spare(layout_of(zone("a", required: 10)).zones[0]) == 0
  expect Faults {}.spare(layout_of(zone("a", required: 3)).zones[0]) == 7
  expect layout_of(zone("a", required: each(-1, 11))) fails json.Error { .. }
  expect layout_of(zone("a", required: 1, fans: "")) fails json.Error { .. }
}

test "a coupling is one whole percentage, in one direction" {
  layout = layout_of("{zone("a", reaches: `"b":40`)},{zone("b")}")
  expect layout.problem() is none
  expect layout.zones[0].coupling_to("b") == 40 and layout.zones[1].coupling_to("a") == 0

  bad = each(`"b":-1`, `"b":101`, `"b":12.5`, `"b":10,"b":20`)
  expect layout_of("{zone("a", reaches: bad)},{zone("b")}") fails json.Error { .. }
}

test "each name means one thing" {
  expect layout_of("{zone("a")},{zone("a")}").problem() == :repeated_zone(1)
  expect layout_of(zone("a", fans: "{fan},{fan}")).problem() == :repeated_fan(0, 1)
  expect layout_of(zone("a", reaches: `"a":5`)).problem() == :reaches_itself(0)
  expect layout_of(zone("a", reaches: `"b":5`)).problem() == :unknown_neighbour(0)
}

fn numbered(count: Size, item: fn(Int) -> Text) -> Text { List.filled_by(count, item).join(",") }

fn fits(zones: Size, fans: Size, neighbours: Size) -> Bool {
  listed_fans = numbered(fans, _ => copy fan)
  reaches = numbered(neighbours, n => "\"z{n}\":1")
  _ = layout_of(numbered(zones, n => zone("z{n}", 0, listed_fans, reaches))) catch _ {
    return false
  }

  true
}

expect fits(zones: 500, fans: 1, neighbours: 1) and not fits(zones: 501, fans: 1, neighbours: 1)
expect fits(zones: 1, fans: 64, neighbours: 1) and not fits(zones: 1, fans: 65, neighbours: 1)
expect fits(zones: 1, fans: 1, neighbours: 64) and not fits(zones: 1, fans: 1, neighbours: 65)

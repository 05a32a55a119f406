const demo: [u8] = embed "../demo/tiles.json"

fn is_refused(steps: Str) -> Bool {
  json.try_decode<Program>("\{\"reserve_watts\": 1, \"steps\": [{steps}]}") is none
}

const up = `{"type": "ramp", "to": 900, "per_hour": 100}`
const soak = `{"type": "soak", "at": 900, "band": 5, "hold": "1h30m"}`

test "a program reads back as it was written" {
  tiles = json.decode_strict<Program>(demo)
  expect tiles.steps[0] == :ramp(Ramp { to: 200, per_hour: 14_400, band: 20 })
  expect tiles.steps[1] == :soak(Soak { at: 200, band: 5, hold: Period { length: 20s } })
  expect json.decode<Program>(json.encode(tiles)) == tiles
}

test "a soak has to be reached by a ramp" {
  expect not is_refused("{up}, {soak}, {soak}")
  expect is_refused(soak)
  expect is_refused("{up}, {soak.replace("900", "901")}")
}

test "an empty program, a ramp that never moves and an empty band are refused" {
  expect is_refused("")
  expect is_refused(up.replace("100", "0"))
  expect is_refused("{up}, {soak.replace("5", "0")}")
}

test "a program has to fit its kiln and the cap" {
  tiles = json.decode<Program>(demo)
  expect tiles.misfit(205, 30_000, 30_000) is none
  expect tiles.misfit(204, 30_000, 30_000) == :too_hot
  expect tiles.misfit(205, 29_999, 30_000) == :over_rating
  expect tiles.misfit(205, 30_000, 29_999) == :over_cap
}

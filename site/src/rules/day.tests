import ./samples { sample_day }

test "the final bell stops the clock and the soup" {
  var day = sample_day()
  for _ in 0..200 { day.tick() }
  expect day.now == 150 and day.is_over()
  expect day.serve(:pomfret) fails Spill.school_is_out
}

// This was saved by the first version of the page. Mr Singh has had a lift and fixed the key, Dr
// Lin has had a spoonful, and Mr Okafor is quieting the class.
const first_version: Str = embed "first_version_day.json"

test "an afternoon that the first version saved is still read" {
  day = json.try_decode<Day>(first_version) else panic("it wasn't read")
  expect day.now == 20 and day.pot() == 8 and day.fixes.size == 1
  expect day.flask == Flask { holder: none, spoonfuls: 0 }
}

test "a saved afternoon isn't read if its story doesn't add up" {
  key = `{"who":"singh","mishap":"keys","minute":10,"size":2}`
  (original, forged) = each(
    (key, ""),
    (key, key + "," + key),
    (key, key + `,{"who":"tuttle","mishap":"register","minute":10,"size":1}`),
    (key, key.replace("singh", "tuttle")),
    (`"due":25`, `"due":9`),
    (`"starts":12`, `"starts":13`),
    (`"starts":9`, `"starts":8`),
    (`"free_at":10`, `"free_at":100`),
    (`"since":2`, `"since":3`),
    (`"begins":114`, `"begins":145`),
    (`"bound_for":"drain"`, `"bound_for":"staff_room"`),
    (`"from":"hall"`, `"from":"gym"`),
    (`"squirrel"`, `"bell"`),
    (`"spoonfuls":9`, `"spoonfuls":0`),
  )
  expect first_version.contains(original)
  expect json.try_decode<Day>(first_version.replace(original, forged)) is none
}

test "a saved afternoon isn't read if its flask or a rescue is one that couldn't be" {
  with_flask = first_version.replace(`"now":20`, `"now":20,"flask":?`)
  good = with_flask.replace("?", `{"holder":"singh","spoonfuls":2}`)
  expect json.try_decode<Day>(good)?.pot() == 6
  forged = each(
    with_flask.replace("?", `{"holder":"singh","spoonfuls":3}`),
    with_flask.replace("?", `{"holder":"singh","spoonfuls":-1}`),
    with_flask.replace("?", `{"spoonfuls":1}`),
    good.replace(`"spoonfuls":9`, `"spoonfuls":2`),
    good.replace(
      `"now":20`,
      `"now":20,"rescues":[{"holder":"lin","freed":"lin","place":"drain","minute":151}]`,
    ),
  )
  expect json.try_decode<Day>(forged) is none
}

// Every number in a save is a time, apart from these. So a time that's added later is tried too.
const counts: List<Text> = [`"size"`, `"spoonfuls"`]

test "a saved afternoon isn't read if any one of its times is outside it" {
  day = json.try_decode<Day>(first_version) else panic("it wasn't read")
  pieces = json.encode(day).split(':').list().map(piece => Text(piece))
  minute = each(Int.min_value(), -1440, -30, 151, 1440, 9007199254740991, Int.max_value())
  var tried = 0
  for i in 1..pieces.size {
    digits = pieces[i].bytes.skip(0, ascii_set("0123456789"))
    if digits == 0 or counts.any(name => pieces[i - 1].ends_with(name)) { continue }
    var damaged = copy pieces
    damaged[i] = "{minute}{pieces[i][digits..]}"
    expect json.try_decode<Day>(damaged.join(":")) is none
    tried += 1
  }

  expect tried >= 53
}

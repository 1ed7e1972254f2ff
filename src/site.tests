const good_file = `{"limit":0.05,"time_zone":"UTC","shifts":[{"start":"07:00","end":"15:00"}],`
  + `"zones":{"north":["n1","n2"],"south":["s1"]}}`

fn read(text: Str) -> Site { check(json.decode<SiteFile>(text)) }

test "each monitor belongs to its zone" {
  site = read(good_file)
  expect site.zone_of("n2") == "north" and site.zone_of("s1") == "south"
  expect site.zone_of("north") is none
}

test "a site file with a mistake is refused" {
  (good, bad) = each(
    (`{"north":["n1","n2"],"south":["s1"]}`, `{}`),
    (`["s1"]`, `[]`),
    ("s1", "n1"),
    ("0.05", "-1"),
    (`"limit":0.05,`, ""),
    ("0.05", `0.05,"hold_seconds":0`),
    ("0.05", `0.05,"silent_seconds":0`),
    ("0.05", `0.05,"silent_seconds":86401`),
    ("south", "far south"),
    ("south", "north"),
    ("UTC", "Mars/Olympus"),
    (`{"start":"07:00","end":"15:00"}`, ""),
    (`"15:00"}`, `"15:00"},{"start":"14:00","end":"22:00"}`),
  )
  expect read(good_file.replace(good, bad)) fails _
}

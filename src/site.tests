fn read(zones: Str) -> Site { check(json.decode<SiteFile>(`{"zones":` + zones + "}")) }

test "each monitor belongs to its zone" {
  site = read(`{"north":["n1","n2"],"south":["s1"]}`)
  expect site.zone_of("n2") == "north" and site.zone_of("s1") == "south"
  expect site.zone_of("north") is none
}

test "a site needs zones, each with monitors of its own" {
  expect read(
    each(`{}`, `{"north":[]}`, `{"north":["n1"],"south":["n1"]}`, `{"a b":["n1"]}`)
  ) fails _
}

import ./guest { Bars }
import ./helpers { DrawnTier }
import ./party { Tempo }

test "a link holds the whole party" (drawn: DrawnTier, bars: Bars, tempo: Tempo) {
  party = Party { tiers: [drawn.tier()], bars, tempo }
  expect read(write(party)) == party
}

test "a link that breaks the rules is refused" {
  tier = `{"flavor":"lemon","steps":2,"pin":1,"guests":[["A",1],["B",3]],"drum":"kick"}`
  good = `{"tiers":[` + tier + `],"bars":2,"tempo":90}`
  expect read(codec.base64_url(good))?.tiers.first()?.headcount(1) == 1

  faults = [
    (`"pin":1`, `"pin":2`),
    (`["A",1]`, `["A",1],["C",1]`),
    (`"steps":2`, `"steps":33`),
    (`"bars":2`, `"bars":0`),
    (`"tempo":90`, `"tempo":0`),
    (`"kick"`, `"tuba"`),
    (`"kick"`, `"kick","guest_ids":[[0],2]`),
    (`"kick"`, `"kick","guest_ids":[[1,1],2]`),
    (`"kick"`, `"kick","guest_ids":[[0,2],2]`),
    (`"kick"`, `"kick","guest_ids":[[0,1],9223372036854775807]`),
    (`"kick"`, `"kick","typed_names":[2]`),
    (`"kick"`, `"kick","typed_names":[-1]`),
    (`"kick"`, `"kick","favorites":[[0,0]]`),
    (`"kick"`, `"kick","favorites":[[3,0]]`),
    (`"kick"`, `"kick","favorites":[[1,2]]`),
    (`"kick"`, `"kick","favorites":[[1,-1]]`),
    (`"kick"`, `"kick","favorites":[[1,0],[1,1]]`),
  ]
  for (right, wrong) in faults {
    expect read(codec.base64_url(good.replace(right, wrong))) is none
  }

  expect read(codec.base64_url(good.replace(tier, ""))) is none
  expect read(codec.base64_url(good.replace(tier, "{tier},{tier}"))) is none
}

test "a link's favorites are read, even for more guests than ever come" {
  tier = `{"flavor":"lemon","steps":8,"guests":[],"drum":"kick","favorites":[[3,5],[8,0]]}`
  party =
    read(codec.base64_url(`{"tiers":[` + tier + `],"bars":1,"tempo":90}`)) else panic("refused")
  expect [3, 4, 8].map(guests => party.tiers[0].favorite(guests)?.pattern() else "none")
    == ["x..x.x..", "none", "xxxxxxxx"]
}

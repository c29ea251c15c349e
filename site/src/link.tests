import ./guest { Bars }
import ./party { Tempo }
import ./tier { Tier }

test "a link holds the whole party" (tier: Tier, bars: Bars, tempo: Tempo) {
  party = Party { tiers: [tier], bars, tempo }
  expect read(write(party)) == party
}

test "a link that breaks the rules is refused" {
  tier = `{"flavor":"lemon","steps":2,"pin":1,"guests":[["A",1],["B",3]],"drum":"kick"}`
  good = `{"tiers":[` + tier + `],"bars":2,"tempo":90}`
  expect read(codec.base64_url(good))?.tiers.first()?.headcount(1) == 1

  faults = [
    (`"pin":1`, `"pin":2`),
    (`["A",1]`, `["A",1],["C",1]`),
    (`"steps":2`, `"steps":33`),
    (`"bars":2`, `"bars":0`),
    (`"tempo":90`, `"tempo":0`),
    (`"kick"`, `"tuba"`),
  ]
  for (right, wrong) in faults {
    expect read(codec.base64_url(good.replace(right, wrong))) is none
  }

  expect read(codec.base64_url(good.replace(tier, ""))) is none
  expect read(codec.base64_url(good.replace(tier, "{tier},{tier}"))) is none
}

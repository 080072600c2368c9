import ./fixtures { at, flat }

fn after_soaking(puddle: Spot, depth: Size, hours: Int) -> Station {
  var glacier = flat()
  glacier.melt(puddle, depth)
  var tent = Station(:mess, at(10, 10))
  for _ in 0..hours * 60 { tent.soak(glacier) }

  tent
}

test "a film of water, or a pond next door, does no harm" {
  expect after_soaking(at(10, 10), 7, 10).condition() == 100
  expect after_soaking(at(12, 10), 500, 10).condition() == 100
}

test "deeper water does more harm, up to a point" {
  expect after_soaking(at(11, 9), 15, 10).condition() == 75
  expect after_soaking(at(11, 9), 30, 10).condition() == 50
  expect after_soaking(at(11, 9), 900, 10).condition() == 50
  expect after_soaking(at(11, 9), 8, 1).is_flooding()
}

test "a tent that has been washed away frees its ground" {
  expect after_soaking(at(10, 10), 30, 19).stands_on(at(9, 11))
  tent = after_soaking(at(10, 10), 30, 21)
  expect tent.is_lost() and not tent.is_flooding() and not tent.stands_on(at(9, 11))
}

type Depth = Int where 0 <= it <= 12
type Minutes = Int where 1 <= it <= 70

test "a station is marked just while it stands and was harmed in its last 60 minutes" (
  is_nearly_lost: Bool,
  spells: [(Depth, Minutes); 8],
) {
  var tent = Station {
    kind: :mess,
    spot: at(10, 10),
    damage: if is_nearly_lost { ruin - 400 } else { 0 },
  }

  var harms = List<Bool>()
  for (depth, minutes) in spells {
    var glacier = flat()
    glacier.melt(tent.spot, depth)
    for _ in 0..minutes {
      tent.soak(glacier)
      harms.push(depth >= 8)
      expect tent.is_flooding()
        == (harms[max(harms.size - 60, 0)..].has(true) and not tent.is_lost())
    }
  }
}

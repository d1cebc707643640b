import bytes
import ./samples { curve_of, first_revision, saved_without_pressures, two_crews }

// What's on the disk, with none of a Revision's rules.
data Saved { number: Int, network: Network, flows: Flows, fresh: Flows, pressures: Pressures? }
Saved is Bytes

fn sound() -> Saved {
  Saved {
    number: 1,
    network: two_crews(),
    flows: Map.of_pairs([("shaft", 30), ("east", 20), ("west", 10), ("raise", 30)]),
    fresh: Map.of_pairs([("east-crew", 20), ("west-crew", 10)]),
    pressures: Pressures.of_pairs([("surface", 0), ("foot", -450), ("top", -850)]),
  }
}

fn is_read(saved: Saved) -> Bool { bytes.try_decode<Revision>(bytes.encode(saved)) is not none }

type Damage = unbalanced | unsettled | off_curve | starved

test "a saved revision that breaks a rule isn't read" {
  var saved = sound()
  expect is_read(saved)

  // Each of these breaks just the one rule.
  match each(Damage.all) {
    :unbalanced => {
      saved.flows["east"] = 21
      saved.pressures = none
    }
    :unsettled => {
      saved.flows["east"] = 21
      saved.flows["west"] = 9
    }
    :off_curve => saved.network.apply(:fit_fan("raise", curve_of([(31, 1300), (100, 600)])))
    :starved => saved.fresh["west-crew"] = 8.999999
  }

  expect not is_read(saved)
}

test "a revision that was saved before pressures were kept is still read" {
  revision = saved_without_pressures(first_revision(two_crews()))
  expect revision.network.value == two_crews() and revision.pressures is none
}

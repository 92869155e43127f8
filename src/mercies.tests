// A helper for the tests that go through the whole plot.
import ./trouble { Mercy, Plot, Trouble }

fn mercies_below(trouble: Trouble) -> List<Mercy> {
  var found = List<Mercy>()
  for mercy in trouble.mercies {
    found.push(mercy)
    if mercy.leads_to is some(next) { found.append(mercies_below(next)) }
  }

  found
}

pub fn every_mercy(plot: Plot) -> List<Mercy> {
  (plot.scenes.values() + plot.objections.values()).flat_map(trouble => mercies_below(trouble))
}

// What many transfers have in common, so that a transaction which plans them reads it only once. A
// rulebook or a mapping can be a megabyte.
import server/db { Tx }
import ./access { Payroll }
import ./mapping { Mapping }
import ./numbers
import ./rulebook { Rulebook }
import ./setup

// Each is for one transaction, which mustn't save a rulebook or a mapping while it's in use.
pub type Lookups {
  pub readonly rulebooks: Map<Text, Frozen<Rulebook>> = Map(),        // by country
  pub readonly mappings: Map<(Text, Text), Frozen<Mapping>> = Map(),  // by destination and source
  pub searches: numbers.Searches = numbers.Searches(),
}

pub fn Lookups.new() -> Lookups { Lookups {} }

// Whether all that it has, apart from what `earlier` had, has been read from the right country.
pub spec fn Lookups.has_read_since(self, earlier: Lookups) -> Bool {
  (every country, rules in @rulebooks {
    identical(earlier.rulebooks.get(country), some(rules)) or setup.was_read(country, rules)
  })
    and every key, mapping in @mappings {
      identical(earlier.mappings.get(key), some(mapping))
        or any setup.mapping_of(_, author, source) returned found {
          author.id == key.0 and source == key.1 and identical(found, mapping.value)
        }
    }
}

pub fn Lookups.rulebook_of(edit self, edit tx: Tx, payroll: Payroll) -> Frozen<Rulebook> {
  claim if succeeds { @has_read_since(old self) }
  claim if succeeds { identical(@rulebooks.get(payroll.id), some(result)) }

  if @rulebooks.get(payroll.id) is some(kept) { return kept }
  rules = Frozen.of(setup.rulebook_of(edit tx, payroll))
  @rulebooks[payroll.id] = rules
  rules
}

pub fn Lookups.mapping_of(
  edit self,
  edit tx: Tx,
  destination: Payroll,
  source: Text,
) -> Frozen<Mapping> {
  claim if succeeds { @has_read_since(old self) }
  claim if succeeds {
    identical(@mappings.get((destination.id, source)), some(result))
  }

  key = (copy destination.id, copy source)
  if @mappings.get(key) is some(kept) { return kept }
  mapping = Frozen.of(setup.mapping_of(edit tx, destination, source))
  @mappings[key] = mapping
  mapping
}

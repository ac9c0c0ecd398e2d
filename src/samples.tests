// Two countries and a worker, for the other tests.
import json
import ./approvals { Move }
import ./border
import ./choices { Choices }
import ./facts { Facts }
import ./mapping { Mapping }
import ./rulebook { Details, Rulebook }

pub const german_rules: Str = `
  {
    "number_format": "DE-####",
    "fields": {
      "email": {"sharing": "shareable", "required": true},
      "familienstand": {"sharing": "shareable", "formats": ["ledig", "verheiratet"]},
      "steuer_id": {"sharing": "local", "required": true, "formats": ["###########"]},
      "religion": {"sharing": "local"}
    },
    "allowances": {"ESSEN": "Meals", "BAHN": "Rail pass", "AUTO": "Company car"}
  }
  `

// France would take a religion, under the same name, if Germany shared it.
pub const french_rules: Str = `
  {
    "number_format": "F###",
    "fields": {
      "email": {"sharing": "shareable", "required": true},
      "situation": {"sharing": "shareable", "formats": ["célibataire", "marié"]},
      "nir": {"sharing": "local", "required": true, "formats": ["# ## ## #* ###"]},
      "religion": {"sharing": "shareable"}
    },
    "allowances": {"REPAS": "Meals", "TRANSPORT": "Travel"}
  }
  `

pub const german_details: Str = `
  {
    "fields": {
      "email": "ada@example.com",
      "familienstand": "verheiratet",
      "steuer_id": "86095742719",
      "religion": "katholisch"
    },
    "allowances": {"ESSEN": 120.50, "AUTO": 400}
  }
  `

pub const french_details: Str =
  `{"fields": {"email": "ada@example.com", "nir": "2 85 12 2A 118"}, "allowances": {"REPAS": 90}}`

// It has nothing for AUTO.
pub const german_to_french: Str = `
  {
    "fields": {"situation": {"from": "familienstand", "values": {"verheiratet": "marié"}}},
    "allowances": {"ESSEN": {"to": "REPAS", "rate": 1}, "BAHN": {"to": "TRANSPORT", "rate": 0.5}}
  }
  `

// These unblock the worker's move to France.
pub const french_choices: Str = `
  {
    "fields": {"nir": {"action": "supply", "value": "2 85 12 2A 118"}},
    "allowances": {"AUTO": {"action": "drop", "by": "dora", "made_for": 400}}
  }
  `

pub const to_france = Move { worker: "W1", name: "Ada", source: "DE", destination: "FR" }

pub fn facts_for_france(choices: Str = `{}`, details: Str = german_details) -> Facts {
  Facts {
    offered: border.export_of(json.decode<Rulebook>(german_rules), json.decode<Details>(details)),
    rules: Frozen.of(json.decode<Rulebook>(french_rules)),
    mapping: Frozen.of(json.decode<Mapping>(german_to_french)),
    former: none,
    choices: json.decode<Choices>(choices),
  }
}

// Stored transfers. This is the one module that reaches into both countries' payrolls.
import json
import sql { Row }
import uuid { Uuid }
import server/db { Tx }
import ./access
import ./border
import ./files
import ./names { FieldName }
import ./plans { Choices, Facts }
import ./rulebook { Details }
import ./setup

pub type State = open | completed | canceled
pub State is Row

pub data Transfer {
  id: Uuid,
  worker: Text,
  source: Text,
  destination: Text,
  state: State,
  choices: json.AsText<Choices>,
  opened_at: Moment,
  acted_at: Moment,  // when a coordinator last moved it along
}

pub Transfer is Row

pub type Side = source | destination

pub fn Transfer.side_of(self, country: Str) -> Side {
  require country == @source or country == @destination

  if country == @source { :source } else { :destination }
}

fn source_file(edit tx: Tx, transfer: Transfer) -> Details {
  files.details_of(edit tx, access.payroll_in_transfer(transfer.source), transfer.worker)
    else panic("a foreign key gives each transfer a file at its source")
}

// An open transfer's plan is never stored. It's made afresh from these, so it follows each change
// to a file, a rulebook or a mapping, such as a field that has just been marked local.
pub fn facts_of(edit tx: Tx, transfer: Transfer) -> Facts {
  require transfer.state is :open

  source_rules = setup.rulebook_of(edit tx, access.payroll_in_transfer(transfer.source))
  destination = access.payroll_in_transfer(transfer.destination)
  Facts {
    offered: border.export_of(source_rules, source_file(edit tx, transfer)),
    rules: setup.rulebook_of(edit tx, destination),
    entries: setup.mapping_of(edit tx, destination, transfer.source),
    former: files.details_of(edit tx, destination, transfer.worker)?.fields else Map(),
    choices: transfer.choices.value,
  }
}

// The names of the fields in the source's file, which only the source may be shown.
pub fn source_field_names(edit tx: Tx, transfer: Transfer) -> List<FieldName> {
  source_file(edit tx, transfer).fields.keys()
}

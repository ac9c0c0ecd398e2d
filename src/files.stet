// Payroll files. A worker has one in each country that they've worked in, and one of those is their
// home. The others are former files, which are kept as they were.
import error
import json { Json }
import sql { Row }
import server/db { Page, Tx }
import server/http { Created }
import server/owned
import server/row
import server/verbs { Verbs }
import ./access { Coordinator, Payroll }
import ./approvals { Approval }
import ./calendar
import ./masks
import ./names { Label, WorkerId }
import ./numbers
import ./rulebook { Details, Rulebook }
import ./setup

pub fn add_routes(edit router: http.Router<Text>) {
  router.change("POST /files", add_worker)
  router.query("GET /files", list_files)
  router.query("GET /files/:worker", show_file)
  router.change("PUT /files/:worker", replace_file)
}

pub fn name_of(edit tx: Tx, worker: Str) -> Text {
  row.required(tx.one<Text>("select name from {access.workers()} where id = {worker}"))
}

pub fn details_of(edit tx: Tx, payroll: Payroll, worker: Str) -> Details? {
  tx.one<json.AsText<Details>>(
    "select details from {access.files(payroll)} where worker = {worker}"
  )?.value
}

// Every file is written here. Unless a number was entered, one that exists keeps its number, and a
// new one takes the country's next.
fn save(
  edit tx: Tx,
  payroll: Payroll,
  rules: Rulebook,
  worker: Str,
  details: Details,
  entered_number: Text?,
) {
  proved require rules.is_met_by(details)
  proved require if entered_number is some(number) { masks.fits(rules.number_format, number) }

  // An entered number doesn't move the count, and is only saved once it's reserved for this worker.
  claim if entered_number is not none { numbers.issue never called }
  claim if succeeds and entered_number is some(number) {
    any numbers.reserve(_, issuer, holder, reserved) returned _ {
      issuer.id == payroll.id and holder == worker and reserved == number
    }
  }

  if entered_number is some(number) { numbers.reserve(edit tx, payroll, worker, number) }

  files = access.files(payroll)
  kept = tx.execute_one<Text>("""
    update {files}
    set details = {json.AsText(details)}, local_number = coalesce({entered_number}, local_number)
    where worker = {worker} returning worker
    """)

  if kept is none {
    number = entered_number else numbers.issue(edit tx, payroll, worker, rules.number_format)
    tx.execute("""
      insert into {files} (worker, local_number, details)
      values ({worker}, {number}, {json.AsText(details)})
      """)
  }
}

// Makes the destination the worker's home, which turns their last home's file into a former one.
pub fn move_in(edit tx: Tx, destination: Payroll, approval: Approval) {
  proved require destination.id == approval.proposal.move.destination

  // The approved worker gets the approved file, and no other is saved.
  claim before save(_, payroll, _, worker, details, _) {
    payroll.id == approval.proposal.move.destination
      and worker == approval.proposal.move.worker
      and identical(details, approval.proposal.plan.new_file)
  }

  claim if succeeds { save returned _ }

  // A move never renumbers a returning worker.
  claim before save(_, _, _, _, _, entered_number) { entered_number is none }

  move = approval.proposal.move
  new_file = approval.proposal.plan.new_file
  save(edit tx, destination, approval.proposal.rules, move.worker, new_file, entered_number: none)
  tx.must_change("""
    update {access.workers()} set home = {move.destination}
    where id = {move.worker} and home = {move.source}
    """)
}

fn error_for(fault: rulebook.Fault) -> error.Error {
  match fault {
    :missing_field(name) => names.bad_field("details.fields.{name}", "is required")
    :unknown_field(name) => names.bad_field("details.fields.{name}", "isn't in the rulebook")
    :wrong_format(name) => names.bad_field("details.fields.{name}", "doesn't fit its format")
    :unknown_allowance(code) =>
      names.bad_field("details.allowances.{code}", "isn't in the rulebook")
  }
}

fn check_format(rules: Rulebook, entered_number: Text?) {
  if entered_number is some(number) and not masks.fits(rules.number_format, number) {
    fail names.bad_field("local_number", "doesn't fit the country's number format")
  }
}

type Standing = home | former
Standing is Row

data Summary is Json, Row { worker: Text, name: Text, local_number: Text, standing: Standing }

data File is Json, Row {
  worker: Text,
  name: Text,
  local_number: Text,
  standing: Standing,
  details: json.AsText<Details>,
}

fn named_files(me: Coordinator) -> sql.Rows<File> {
  """
    select worker, name, local_number, details,
      case when home = country then 'home' else 'former' end as standing
    from {access.files(me.payroll)} join {access.workers()} on worker.id = payroll_file.worker
    """
}

data Filter is http.Query { standing: Standing?, local_number: Text? }

fn list_files(
  me: Coordinator,
  edit tx: Tx,
  filter: Filter,
  paging: owned.Wanted<100>,
) -> Page<Summary> {
  var rows = named_files(me)
  if filter.standing is some(standing) { rows = rows.where("standing = {standing}") }
  if filter.local_number is some(number) { rows = rows.where("local_number = {number}") }
  tx.page<Summary>(rows, "worker", paging.page())
}

fn show_file(me: Coordinator, edit tx: Tx, worker: WorkerId) -> File {
  error.found(tx.one<File>("select * from {named_files(me)} where worker = {worker}"))
}

data Hire is Json { worker: WorkerId, name: Label, local_number: Text?, details: Details }

// Someone whom the company already knows can only come by a transfer.
fn add_worker(me: Coordinator, edit tx: Tx, new: Hire) -> Created<File> {
  // Catching up may save other files, but only this one is given an entered number.
  claim before save(_, payroll, _, worker, _, number) {
    number is none
      or (payroll.id == me.payroll.id and worker == new.worker and number == new.local_number)
  }

  // A step in the proof of the same rule in main.stet.
  claim before save(_, payroll, rules, _, _, _) { setup.was_read(payroll.id, rules) }

  today = calendar.hold_today(edit tx)
  rules = setup.rulebook_of(edit tx, me.payroll)
  if rules.fault_in(new.details) is some(fault) { fail error_for(fault) }
  check_format(rules, new.local_number)

  _ = tx.execute_one<Text>("""
    insert into {access.workers()} (id, name, home, hired_on)
    values ({new.worker}, {new.name}, {me.payroll.id}, {today})
    on conflict (id) do nothing returning id
    """)
    else fail error.conflict("that worker has a home payroll already", code: "worker_exists")

  save(edit tx, me.payroll, rules, new.worker, new.details, new.local_number)
  Created(show_file(me, edit tx, new.worker))
}

data FileUpdate is Json { name: Label, local_number: Text?, details: Details }

fn replace_file(me: Coordinator, edit tx: Tx, worker: WorkerId, new: FileUpdate) -> File {
  // A coordinator only corrects a number in their own country, and to the one that they sent.
  claim before save(_, payroll, _, saved, _, number) {
    number is none
      or (payroll.id == me.payroll.id and saved == worker and number == new.local_number)
  }

  // A step in the proof of the same rule in main.stet.
  claim before save(_, payroll, rules, _, _, _) { setup.was_read(payroll.id, rules) }

  _ = calendar.hold_today(edit tx)
  file = home_file(me, edit tx, worker)
  rules = setup.rulebook_of(edit tx, me.payroll)
  if rules.fault_in(new.details) is some(fault) { fail error_for(fault) }

  // The number that the file has may be from an earlier format.
  correction = if new.local_number == file.local_number { none } else { new.local_number }
  check_format(rules, correction)

  tx.must_change("update {access.workers()} set name = {new.name} where id = {worker}")
  save(edit tx, me.payroll, rules, worker, new.details, correction)
  show_file(me, edit tx, worker)
}

// Fails with 404 if the country has no file for the worker, and with 409 if it's a former one.
fn home_file(me: Coordinator, edit tx: Tx, worker: WorkerId) -> File {
  file = show_file(me, edit tx, worker)
  if file.standing is :former {
    fail error.conflict("that worker's home payroll is in another country", code: "not_home")
  }

  file
}

pub fn check_is_home(me: Coordinator, edit tx: Tx, worker: WorkerId) {
  _ = home_file(me, edit tx, worker)
}

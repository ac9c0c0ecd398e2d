-- For database.tests: rows that the server wrote once a choice was for an offer. Kai is scheduled for
-- 1 February. France supplied his town for Köln, and left his phone empty while none was offered.
do $$ begin
update calendar set today = '2027-01-08';
insert into country values ('DE', 'DE'), ('FR', 'FR');
insert into account values ('de', 'coordinator', 'DE'), ('fr', 'coordinator', 'FR');
insert into rulebook values
  ('DE', '{"allowances": {"AUTO": "Car"}, "number_format": "D#", "fields": {
    "town": {"formats": [], "sharing": "shareable", "required": false},
    "phone": {"formats": [], "sharing": "shareable", "required": false}}}'),
  ('FR', '{"allowances": {}, "number_format": "F#", "fields": {
    "town": {"formats": [], "sharing": "shareable", "required": false},
    "phone": {"formats": [], "sharing": "shareable", "required": false}}}');
insert into number_counter values ('DE', 2, 'D#');
insert into worker values ('KAI', 'Ada', 'DE', '2027-01-08');
insert into given_number values ('DE', 'D1', 'KAI');
insert into payroll_file values ('DE', 'KAI', 'D1',
  '{"fields": {"town": "Köln"}, "allowances": {"AUTO": 400.00}}');

insert into transfer
  (id, worker, source, destination, start_date, awaits_start, opened_at, acted_at, choices, sign_offs)
values ('0d0ffb91-5bd7-4c29-892c-9322837aea4b', 'KAI', 'DE', 'FR', '2027-02-01', true,
  '2027-01-08T11:47:20.679378Z', '2027-01-08T11:47:20.738447Z',
  '{"fields": {"town": {"value": "Cologne", "action": "supply"}, "phone": {"action": "leave_empty"}},
    "made_for": {"town": "Köln", "phone": null},
    "allowances": {"AUTO": {"by": "de", "action": "drop", "made_for": 400.00}}}',
  '{"source": {"at": "2027-01-08T11:47:20.729791Z", "by": "de",
      "version": "a95ca8610023c9ac025db2632cb2461ef1eb4e24645906e7dd9fd452d30a98b0"},
    "destination": {"at": "2027-01-08T11:47:20.740056Z", "by": "fr",
      "version": "c2723d4236716e4a0c5f64f235fb54227cb013c14698a1e3acb030ce587d64df"}}');
end $$;

-- For database.tests: rows that the server wrote while a version covered empty fields, and a choice
-- wasn't for any offer. Eva is scheduled for 1 February. France supplied her situation and left her
-- zone empty, and nothing is offered for her nickname.
do $$ begin
update calendar set today = '2027-01-08';
insert into country values ('DE', 'DE'), ('FR', 'FR');
insert into account values ('de', 'coordinator', 'DE'), ('fr', 'coordinator', 'FR');
insert into rulebook values
  ('DE', '{"allowances": {}, "number_format": "DE-###", "fields": {
    "email": {"formats": [], "sharing": "shareable", "required": false},
    "stand": {"formats": [], "sharing": "shareable", "required": false}}}'),
  ('FR', '{"allowances": {}, "number_format": "F###", "fields": {
    "zone": {"formats": [], "sharing": "local", "required": false},
    "email": {"formats": [], "sharing": "shareable", "required": false},
    "nickname": {"formats": [], "sharing": "shareable", "required": false},
    "situation": {"formats": [], "sharing": "shareable", "required": false}}}');
insert into mapping values ('FR', 'DE',
  '{"fields": {"situation": {"from": "stand", "values": {"verwitwet": "veuf"}}}, "allowances": {}}');
insert into number_counter values ('DE', 2, 'DE-#');
insert into worker values ('EVA', 'Ada', 'DE', '2027-01-08');
insert into given_number values ('DE', 'DE-001', 'EVA');
insert into payroll_file values ('DE', 'EVA', 'DE-001',
  '{"fields": {"email": "eva@example.com", "stand": "verheiratet"}, "allowances": {}}');

insert into transfer
  (id, worker, source, destination, start_date, awaits_start, opened_at, acted_at, choices, sign_offs)
values ('668a6b03-b698-4355-8146-12fffc3bbad3', 'EVA', 'DE', 'FR', '2027-02-01', true,
  '2027-01-08T08:31:27.624624Z', '2027-01-08T08:31:27.688806Z',
  '{"allowances": {}, "fields": {"zone": {"action": "leave_empty"},
    "situation": {"value": "marié", "action": "supply"}}}',
  '{"source": {"at": "2027-01-08T08:31:27.676043Z", "by": "de",
      "version": "14f0f9a239d38d8456c616c1033c58cc455fbbbc39cccf2e205f89345e04c432"},
    "destination": {"at": "2027-01-08T08:31:27.691062Z", "by": "fr",
      "version": "a934a0733e712aaff56d9073f52a28a2491698fd7f652acb69ddb7c0c3e5eb1c"}}');
end $$;

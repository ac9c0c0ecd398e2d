-- For database.tests: rows that the server wrote before decisions had amounts and counts had series.
-- Germany gave out three numbers under DE-#. W1 has moved to France, and W2 is on the way.
-- It is one statement, since a worker and their home file have to be added together.
do $$ begin
insert into country values ('DE', 'DE'), ('FR', 'FR');
insert into account values ('de', 'coordinator', 'DE'), ('fr', 'coordinator', 'FR');
insert into rulebook values
  ('DE', '{"fields": {}, "allowances": {"AUTO": "Car"}, "number_format": "DE-###"}'),
  ('FR', '{"fields": {}, "allowances": {}, "number_format": "№##/###"}');
insert into number_counter values ('DE', 4), ('FR', 2);
insert into worker values ('W1', 'Ada', 'DE'), ('W2', 'Ada', 'DE'), ('W3', 'Ada', 'DE');
insert into payroll_file values
  ('DE', 'W1', 'DE-1', '{"fields": {}, "allowances": {"AUTO": 400.00}}'),
  ('DE', 'W2', 'DE-2', '{"fields": {}, "allowances": {"AUTO": 400.00}}'),
  ('DE', 'W3', 'DE-3', '{"fields": {}, "allowances": {"AUTO": 400.00}}'),
  ('FR', 'W1', '№00/001', '{"fields": {}, "allowances": {}}');

insert into transfer (id, worker, source, destination, choices, sign_offs) values
  ('cfbf1227-917c-45ee-ad0c-797e8c990f6c', 'W1', 'DE', 'FR',
    '{"fields": {}, "allowances": {"AUTO": {"by": "de", "action": "drop"}}}',
    '{"source": {"at": "2027-01-08T02:04:51.665088Z", "by": "de",
        "version": "db58bd228166619e0edd409eb8a354e5adc10c38c5a604d92d3b29b8a41d9549"},
      "destination": {"at": "2027-01-08T02:04:51.683756Z", "by": "fr",
        "version": "167fa25f13b38ae055e78578bb26bf0b282859a527c3477577c700fb238b0801"}}'),
  ('c74c448b-5bd9-4438-bf4f-47a229b1366e', 'W2', 'DE', 'FR',
    '{"fields": {}, "allowances": {"AUTO": {"by": "de", "action": "drop"}}}',
    '{"source": {"at": "2027-01-08T02:04:51.676433Z", "by": "de",
        "version": "6e2fc7f120e7089f13c30613c0b56ad3376819fb90fffde5484a34f03dafcacd"}}');

update worker set home = 'FR' where id = 'W1';
update transfer set state = 'completed', as_signed = '{
    "incoming": {"fields": {}, "new_file": {"fields": {}, "allowances": {}},
      "allowances": {"AUTO": {"by": "de", "status": "dropped"}}, "source_amounts": {"AUTO": 400.00}},
    "outgoing": {"fields": [], "stays_behind": [],
      "allowances": {"AUTO": {"by": "de", "status": "dropped"}}}}'
  where worker = 'W1';
end $$;

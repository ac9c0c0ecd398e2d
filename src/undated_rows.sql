-- For database.tests: rows that the server wrote before hires and transfers had dates.
-- Ivo has moved to France, and Germany has signed Jo's transfer. The times are set back to December.
do $$ begin
insert into country values ('DE', 'DE'), ('FR', 'FR');
insert into account values ('de', 'coordinator', 'DE'), ('fr', 'coordinator', 'FR');
insert into rulebook values
  ('DE', '{"fields": {}, "allowances": {}, "number_format": "DE-###"}'),
  ('FR', '{"fields": {}, "allowances": {}, "number_format": "F###"}');
insert into number_counter values ('DE', 3, 'DE-#'), ('FR', 2, 'F#');
insert into worker values ('IVO', 'Ivo', 'DE'), ('JO', 'Jo', 'DE');
insert into payroll_file values
  ('DE', 'IVO', 'DE-001', '{"fields": {}, "allowances": {}}'),
  ('DE', 'JO', 'DE-002', '{"fields": {}, "allowances": {}}'),
  ('FR', 'IVO', 'F001', '{"fields": {}, "allowances": {}}');

insert into transfer (id, worker, source, destination, opened_at, acted_at, choices, sign_offs) values
  ('97f50b9e-91d3-4b19-949e-bac8dcc31c5e', 'IVO', 'DE', 'FR',
    '2026-12-01T09:00:00Z', '2026-12-10T23:30:00Z', '{"fields": {}, "allowances": {}}',
    '{"source": {"at": "2026-12-02T09:00:00Z", "by": "de",
        "version": "9756e1c510ccf994664bdffe062bbee7fb17d69321d73082572f6ea4a7bbd17e"},
      "destination": {"at": "2026-12-10T23:30:00Z", "by": "fr",
        "version": "2766fa09c7f6507137dca42e45967c449e18272f2b673dda3675cc032b090d03"}}'),
  ('89f609e8-12fb-41e8-84db-0221af7e13f2', 'JO', 'DE', 'FR',
    '2026-12-15T09:00:00Z', '2026-12-16T09:00:00Z', '{"fields": {}, "allowances": {}}',
    '{"source": {"at": "2026-12-16T09:00:00Z", "by": "de",
        "version": "c2cc0760ef7594f0a6aac9e95ec61097dbe793abc827bd6d50e8e04358b6e447"}}');

update worker set home = 'FR' where id = 'IVO';
update transfer set state = 'completed', acted_at = now(), as_signed = '{
    "incoming": {"fields": {}, "new_file": {"fields": {}, "allowances": {}},
      "allowances": {}, "source_amounts": {}},
    "outgoing": {"fields": [], "allowances": {}, "stays_behind": []}}'
  where worker = 'IVO';
end $$;

{"name":"opening","issued_at":"2027-01-08T18:26:42.914Z","value":9,"cues":[{"number":1,"id":"06649319026f40436be49767962d87fa","label":"Ghost","version":"short","start_ms":61000,"end_ms":63500,"bytes":12,"sha256":"9e5d9d233cb5a3d5a12fd3deec129a0127c25ea7f369bc01436f425cf5a17e4c","url":"/plays/0664931901fa10c000374d057577eccb/performances/opening/cues/1"}],"omitted":[{"id":"0664931902adc0ac3c48063207237491","label":"Duel","importance":5,"duration_ms":3000,"to_fit":{"max_ms":1500,"max_ms_keeping_others":1500}},{"id":"0664931902e85898f38bb7ccc4b09582","label":"Poison","importance":5,"duration_ms":null,"to_fit":{"max_ms":null,"max_ms_keeping_others":null}}]}
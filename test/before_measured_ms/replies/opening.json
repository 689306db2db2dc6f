{"name":"opening","issued_at":"2027-01-08T23:55:52.128Z","value":5,"cues":[{"number":1,"id":"066497b228da48a49f5fc836912eadb1","label":"Ghost","version":"short","start_ms":60000,"end_ms":62000,"event":null,"after_event_ms":null,"bytes":80044,"sha256":"05ed0521635353808ac53176a15d25caccd65183fb9f837d72bbcfdf442dd482","url":"/plays/066497b228d66011fad2697a636aae20/performances/opening/cues/1"}],"omitted":[],"untimed_events":[]}
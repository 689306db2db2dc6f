{"name":"empty","issued_at":"2027-01-08T18:26:42.810Z","value":0,"cues":[],"omitted":[]}
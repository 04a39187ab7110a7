# In JSON, a report has the reasons for refusals, and a forecast has those who would go on standby.
exec tmp/main cases/rules/cancellations.json - --json <<'END'
{"at": "2027-02-01T09:00", "do": "hold", "hold": "series", "production": "Series", "stages": ["B"], "days": "2027-03-08"}
{"at": "2027-02-01T09:00", "do": "hold", "hold": "promo", "production": "Promo", "stages": ["B"], "days": "2027-03-08"}
{"at": "2027-02-01T09:00", "do": "challenge", "hold": "promo"}
{"at": "2027-02-02T09:00", "do": "release", "hold": "series"}
{"at": "2027-02-02T09:00", "do": "release", "hold": "series"}
{"at": "2027-02-02T09:00", "do": "release", "hold": "promo", "days": "2027-03-08"}
{"at": "2027-02-02T09:00", "do": "cancel", "hold": "promo"}
{"at": "2027-02-03T09:00", "do": "hold", "hold": "pilot", "production": "Pilot", "stages": ["A"], "days": "2027-03-01"}
{"at": "2027-02-03T09:00", "do": "hold", "hold": "feature", "production": "Feature", "stages": ["A"], "days": "2027-03-01"}
{"at": "2027-02-03T09:00", "do": "hold", "hold": "advert", "production": "Advert", "stages": ["A"], "days": "2027-03-01"}
{"at": "2027-02-03T09:00", "do": "challenge", "hold": "feature"}
{"at": "2027-02-04T09:00", "do": "challenge", "hold": "advert"}
{"at": "2027-02-04T09:00", "do": "grant", "hold": "feature", "until": "2027-02-20T12:00"}
{"at": "2027-02-04T09:00", "do": "grant", "hold": "pilot", "until": "2027-02-20T12:00"}
END

# It exits with 1, and prints:
{"at":"2027-02-04T09:00","orders":[{"stage":"A","days":"2027-03-01","holders":[{"hold":"pilot","production":"Pilot","status":"tentative"},{"hold":"feature","production":"Feature","status":"tentative"},{"hold":"advert","production":"Advert","status":"tentative"}]},{"stage":"B","days":"2027-03-08","holders":[{"hold":"promo","production":"Promo","status":"confirmed"}]}],"challenges":[{"hold":"feature","kind":"direct","days":"2027-03-01","remaining":"2027-03-01","deadline":"2027-02-05T09:00","has_expired":false},{"hold":"advert","kind":"direct","days":"2027-03-01","remaining":"2027-03-01","deadline":"2027-02-06T09:00","has_expired":false}],"choices":[{"deadline":{"hold":"pilot","days":"2027-03-01","due":"2027-02-05T09:00","challenger":"feature"},"confirm":{"accepted":{"changes":[{"hold":"pilot","days":"2027-03-01","standing":{"status":"confirmed","rank":1}},{"hold":"feature","days":"2027-03-01","standby":true},{"hold":"advert","days":"2027-03-01","standby":true}],"verdicts":[{"hold":"feature","days":"2027-03-01","won":"","at":"2027-02-04T09:00"},{"hold":"advert","days":"2027-03-01","won":"","at":"2027-02-04T09:00"}],"new_deadlines":[]}},"release":{"accepted":{"changes":[{"hold":"pilot","days":"2027-03-01"},{"hold":"feature","days":"2027-03-01","standing":{"status":"confirmed","rank":1}},{"hold":"advert","days":"2027-03-01"}],"verdicts":[{"hold":"feature","days":"2027-03-01","won":"2027-03-01","at":"2027-02-04T09:00"},{"hold":"advert","days":"2027-03-01","won":"","at":"2027-02-04T09:00"}],"new_deadlines":[]}},"silence":{"changes":[{"hold":"pilot","days":"2027-03-01"},{"hold":"feature","days":"2027-03-01","standing":{"status":"confirmed","rank":1}},{"hold":"advert","days":"2027-03-01"}],"verdicts":[{"hold":"feature","days":"2027-03-01","won":"2027-03-01","at":"2027-02-05T09:00"},{"hold":"advert","days":"2027-03-01","won":"","at":"2027-02-05T09:00"}],"new_deadlines":[]}},{"deadline":{"hold":"feature","days":"2027-03-01","due":"2027-02-06T09:00","challenger":"advert"},"confirm":{"accepted":{"changes":[{"hold":"feature","days":"2027-03-01","standing":{"status":"committed","rank":2}}],"verdicts":[],"new_deadlines":[]}},"release":{"refused":{"challenging":"2027-03-01"}},"silence":{"changes":[{"hold":"pilot","days":"2027-03-01"},{"hold":"feature","days":"2027-03-01","standing":{"status":"confirmed","rank":1}},{"hold":"advert","days":"2027-03-01"}],"verdicts":[{"hold":"feature","days":"2027-03-01","won":"2027-03-01","at":"2027-02-05T09:00"},{"hold":"advert","days":"2027-03-01","won":"","at":"2027-02-05T09:00"}],"new_deadlines":[]}}],"verdicts":[{"hold":"promo","days":"2027-03-08","won":"2027-03-08","at":"2027-02-02T09:00"}],"refused":[{"event":5,"reason":"needs_days"},{"event":6,"reason":{"binding":"2027-03-08"}},{"event":7,"reason":{"bound":"2027-03-08"}},{"event":13,"reason":{"waiting_behind":"advert"}},{"event":14,"reason":"nobody_owes"}]}

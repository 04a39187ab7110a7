# In JSON, a report has who is on standby, and who came back after a cancellation.
exec tmp/main cases/rules/cancellations.json - --json <<'END'
{"at": "2027-02-01T09:00", "do": "hold", "hold": "pilot", "production": "Pilot", "stages": ["A"], "days": "2027-03-01..2027-03-02"}
{"at": "2027-02-02T09:00", "do": "hold", "hold": "feature", "production": "Feature", "stages": ["A"], "days": "2027-03-01..2027-03-02"}
{"at": "2027-02-03T09:00", "do": "hold", "hold": "advert", "production": "Advert", "stages": ["A"], "days": "2027-03-02"}
{"at": "2027-02-04T09:00", "do": "confirm", "hold": "pilot"}
{"at": "2027-02-05T09:00", "do": "cancel", "hold": "pilot", "days": "2027-03-02"}
{"at": "2027-02-08T09:00", "do": "challenge", "hold": "advert"}
END

# It exits with 0, and prints:
{"at":"2027-02-08T09:00","orders":[{"stage":"A","days":"2027-03-01","holders":[{"hold":"pilot","production":"Pilot","status":"confirmed"}]},{"stage":"A","days":"2027-03-02","holders":[{"hold":"feature","production":"Feature","status":"tentative"},{"hold":"advert","production":"Advert","status":"tentative"}]}],"standby":[{"stage":"A","days":"2027-03-01","holders":[{"hold":"feature","production":"Feature","status":"standby"}]}],"challenges":[{"hold":"advert","kind":"direct","days":"2027-03-02","remaining":"2027-03-02","deadline":"2027-02-10T09:00","has_expired":false}],"choices":[{"deadline":{"hold":"feature","days":"2027-03-02","due":"2027-02-10T09:00","challenger":"advert"},"confirm":{"accepted":{"changes":[{"hold":"feature","days":"2027-03-02","standing":{"status":"confirmed","rank":1}},{"hold":"advert","days":"2027-03-02","standby":true}],"verdicts":[{"hold":"advert","days":"2027-03-02","won":"","at":"2027-02-08T09:00"}],"new_deadlines":[]}},"release":{"accepted":{"changes":[{"hold":"feature","days":"2027-03-02"},{"hold":"advert","days":"2027-03-02","standing":{"status":"confirmed","rank":1}}],"verdicts":[{"hold":"advert","days":"2027-03-02","won":"2027-03-02","at":"2027-02-08T09:00"}],"new_deadlines":[]}},"silence":{"changes":[{"hold":"feature","days":"2027-03-02"},{"hold":"advert","days":"2027-03-02","standing":{"status":"confirmed","rank":1}}],"verdicts":[{"hold":"advert","days":"2027-03-02","won":"2027-03-02","at":"2027-02-10T09:00"}],"new_deadlines":[]}}],"verdicts":[],"cancellations":[{"at":"2027-02-05T09:00","hold":"pilot","days":"2027-03-02","changes":[{"hold":"feature","days":"2027-03-02","standing":{"status":"tentative","rank":1}},{"hold":"advert","days":"2027-03-02","standing":{"status":"tentative","rank":2}}]}],"refused":[]}

# A history that's out of order is rejected, even if the report is for an earlier time.
exec tmp/main cases/rules/plain.json - --at 2027-02-01T12:00 <<'END'
{"at": "2027-02-01T09:00", "do": "hold", "hold": "pilot", "production": "Pilot", "stages": ["A"], "days": "2027-03-01"}
{"at": "2027-02-03T09:00", "do": "hold", "hold": "feature", "production": "Feature", "stages": ["A"], "days": "2027-03-01"}
{"at": "2027-02-02T09:00", "do": "challenge", "hold": "feature"}
END

# It exits with 2, and complains:
holds: history: event 3 is dated before the one above it

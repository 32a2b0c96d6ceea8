# Acoustic Roll Call
Keeps contact with several underwater robots over one acoustic modem. fleet.example.json shows how
to describe a fleet.

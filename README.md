# Pump Staging Table

A command that chooses which pumps to run, and how fast, to deliver each required flow with the
least electricity.

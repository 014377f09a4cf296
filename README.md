# Classified Swap Rings

A classifieds service that finds rings of people who can each give one item and receive one that they want. It's an HTTP API that keeps its data in Postgres.

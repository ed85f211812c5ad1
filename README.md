# Shift Quality Diagnosis

An HTTP service that labels logged transmission shifts as flare, tie-up, harsh or normal, and shows
each dealer only its own vehicles' verdicts. It keeps its data in Postgres 14 or later.

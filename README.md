# Banquet department sheets

Expands a day's event orders into a timed sheet for each hotel department. See SPEC.md.

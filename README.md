# Step-Free When You Arrive

A wheelchair routing service on Postgres. SPEC.md says what it's for, and NOTES.md has its rules.

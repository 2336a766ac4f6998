# Undoing a bulk edit

A catalog service on Postgres that reverses one mistaken bulk edit days later, and keeps the work
that other people have done since.

# Headline Trial Runner

A library, called from Go, that chooses which headline each reader sees and when to drop a loser.

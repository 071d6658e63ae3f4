# A small museum. Try deleting nile-1998, and then silk-road-2004.
permanent collection
permanent loan-register
collection shares nile-1998
collection shares silk-road-2004
collection shares gold-2026

record nile-1998
record nile-label
record barge-photo
record barge-negative
record mask-photo     # also on show in gold-2026
nile-1998 owns nile-label
nile-1998 shares barge-photo
nile-1998 shares mask-photo
barge-photo owns barge-negative

record silk-road-2004
record robe-loan-note
silk-road-2004 owns robe-loan-note
loan-register protects robe-loan-note

record gold-2026
gold-2026 shares mask-photo
gold-2026 mentions nile-1998

# trfcheck

Checks a fixed-column chess tournament report, and recomputes its standings.

# duelist

A register of equipment services that fall due by date or by running hours, as a library for Go programs. SPEC.md describes it.

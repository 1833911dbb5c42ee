# Did the Rains Fail
A server that collects rain gauge counts, and decides drought relief from them. SPEC.md says what it's for.

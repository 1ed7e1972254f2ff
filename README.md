# Demolition dust exposure

A server that gathers a demolition site's dust readings over UDP. SPEC.md says what it's for.

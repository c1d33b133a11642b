# forwarder
A Stet package that relays messages whose sender chose the whole path. SPEC.md describes it.

# boundary

Finds where a site's own name begins in a host name, given a list of shared endings.

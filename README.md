# Ringing Method Library Import

An HTTP service that imports bell ringers' notebooks of methods into a tower's library.

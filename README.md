# Sourdough Starter Rise Log

An HTTP service that logs a sourdough starter's feedings. SPEC.md says where it's headed.

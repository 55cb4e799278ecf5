# Sealed tender award service

An HTTP service that keeps suppliers' bids sealed until closing, collects scores from evaluators who
have no conflict, and awards the best combination of lots under the published rules.

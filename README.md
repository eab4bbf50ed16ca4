# Utility Bill Evidence Room

An HTTP service that keeps the bills behind a sustainability report, and shows which days at each
site lack evidence or are covered twice.

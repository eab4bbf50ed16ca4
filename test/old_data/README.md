# Data from past releases
Each folder has the data/ that a past release wrote, and the manifests that it sent. The scripts
check that those still open and read the same, so none of these files may be edited.

- **before_restatements/** is from the last release that couldn't restate a year. It has one meter,
  with a reading of 33,400 and an estimate of 2,800 for December, and 2025 is closed.
- **before_report_pieces/** is from the last release that kept each report in one row. That release
  also let serials match, and gave every first account one rank. It has the first accounts `admin`
  and `second`, and the meters E-1 and E1, each with 36,500 for 2025. That year was closed, and then
  restated with a late estimate.

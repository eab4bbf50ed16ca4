{"year":2025,"closed":{"closed_by":"admin","closed_at":"2027-01-15T08:00:00.000Z"},"totals":[{"utility":"gas","unit":"kWh","total":17,"estimated":0,"gap_days":1,"overlap_days":1,"meters":["m"]}],"sites":[{"id":"s","name":"Depot","totals":[{"utility":"gas","unit":"kWh","total":17,"estimated":0,"gap_days":1,"overlap_days":1,"meters":["m"]}],"gaps":[{"meter":"m","serial":"G-1","first_day":"2025-12-28","last_day":"2025-12-28","days":1,"bills":[]}],"overlaps":[{"meter":"m","serial":"G-1","first_day":"2025-12-31","last_day":"2025-12-31","days":1,"bills":["a","c"]}],"meters":[{"id":"m","serial":"G-1","utility":"gas","unit":"kWh","total":17,"estimated":0,"gap_days":1,"overlap_days":1,"bills":[{"id":"a","meter":"m","first_day":"2025-12-29","last_day":"2026-01-01","quantity":40,"reading":"actual","shares":[{"year":2025,"quantity":30},{"year":2026,"quantity":10}],"file":{"url":"/bills/a/file","name":"bill.pdf","bytes":4,"sha256":"59ad1b2fc74287ded1bba7af67765d23ad4a49f1ae51902cc2ed3f8ebee96cfa"},"uploaded_by":"ann","uploaded_at":"1970-01-01T00:00:00.000Z","share":30,"counted":10,"superseded":10,"disputed":10,"preferred_over":[]},{"id":"b","meter":"m","first_day":"2025-12-30","last_day":"2025-12-30","quantity":7,"reading":"actual","shares":[{"year":2025,"quantity":7}],"file":{"url":"/bills/b/file","name":"bill.pdf","bytes":4,"sha256":"59ad1b2fc74287ded1bba7af67765d23ad4a49f1ae51902cc2ed3f8ebee96cfa"},"uploaded_by":"ann","uploaded_at":"1970-01-01T00:00:00.000Z","share":7,"counted":7,"superseded":0,"disputed":0,"preferred_over":[{"over":"a","reason":"x","decided_by":"ann","decided_at":"1970-01-01T00:00:00.000Z"}]},{"id":"c","meter":"m","first_day":"2025-12-31","last_day":"2025-12-31","quantity":9,"reading":"actual","shares":[{"year":2025,"quantity":9}],"file":{"url":"/bills/c/file","name":"bill.pdf","bytes":4,"sha256":"59ad1b2fc74287ded1bba7af67765d23ad4a49f1ae51902cc2ed3f8ebee96cfa"},"uploaded_by":"ann","uploaded_at":"1970-01-01T00:00:00.000Z","share":9,"counted":0,"superseded":0,"disputed":9,"preferred_over":[]}],"timeline":[{"first_day":"2025-12-28","last_day":"2025-12-28","days":1,"status":"gap","counted_from":null,"bills":[]},{"first_day":"2025-12-29","last_day":"2025-12-29","days":1,"status":"actual","counted_from":"a","bills":["a"]},{"first_day":"2025-12-30","last_day":"2025-12-30","days":1,"status":"actual","counted_from":"b","bills":["a","b"]},{"first_day":"2025-12-31","last_day":"2025-12-31","days":1,"status":"overlap","counted_from":null,"bills":["a","c"]}]}]}]}

{"year":2025,"closed":{"closed_by":"admin","closed_at":"2027-01-07T13:07:36.352Z"},"totals":[{"utility":"electricity","unit":"kWh","total":73000,"estimated":0,"gap_days":0,"overlap_days":0,"meters":["06647a85ec3730cbe1d458ce95baf805","06647a85ef9e48f4021d46684619d1b2"]}],"sites":[{"id":"06647a85e906c86e126fb4a210f65629","name":"Depot","totals":[{"utility":"electricity","unit":"kWh","total":73000,"estimated":0,"gap_days":0,"overlap_days":0,"meters":["06647a85ec3730cbe1d458ce95baf805","06647a85ef9e48f4021d46684619d1b2"]}],"gaps":[],"overlaps":[],"meters":[{"id":"06647a85ec3730cbe1d458ce95baf805","serial":"E-1","utility":"electricity","unit":"kWh","total":36500,"estimated":0,"gap_days":0,"overlap_days":0,"bills":[{"id":"06647a85ef63b16514c12696ecb0d8f8","meter":"06647a85ec3730cbe1d458ce95baf805","first_day":"2025-01-01","last_day":"2025-12-31","quantity":36500,"reading":"actual","shares":[{"year":2025,"quantity":36500}],"file":{"url":"/bills/06647a85ef63b16514c12696ecb0d8f8/file","name":"bill.pdf","bytes":11,"sha256":"d12fb2c1ad6d1c94e4cb6e675445db570b59c7ebd41f165c311fbcc0e27ab72f"},"uploaded_by":"admin","uploaded_at":"2027-01-07T13:07:36.110Z","share":36500,"counted":36500,"superseded":0,"disputed":0,"preferred_over":[]}],"timeline":[{"first_day":"2025-01-01","last_day":"2025-12-31","days":365,"status":"actual","counted_from":"06647a85ef63b16514c12696ecb0d8f8","bills":["06647a85ef63b16514c12696ecb0d8f8"]}]},{"id":"06647a85ef9e48f4021d46684619d1b2","serial":"E1","utility":"electricity","unit":"kWh","total":36500,"estimated":0,"gap_days":0,"overlap_days":0,"bills":[{"id":"06647a85f2d2982b7a61a7a65ef8fb71","meter":"06647a85ef9e48f4021d46684619d1b2","first_day":"2025-01-01","last_day":"2025-12-31","quantity":36500,"reading":"actual","shares":[{"year":2025,"quantity":36500}],"file":{"url":"/bills/06647a85f2d2982b7a61a7a65ef8fb71/file","name":"bill.pdf","bytes":10,"sha256":"ad92de8298b83ecacf0ff2ef536ff7ea0f9e280ed7f294efe2aa0bcc7c716b6a"},"uploaded_by":"admin","uploaded_at":"2027-01-07T13:07:36.335Z","share":36500,"counted":36500,"superseded":0,"disputed":0,"preferred_over":[]}],"timeline":[{"first_day":"2025-01-01","last_day":"2025-12-31","days":365,"status":"actual","counted_from":"06647a85f2d2982b7a61a7a65ef8fb71","bills":["06647a85f2d2982b7a61a7a65ef8fb71"]}]}]}]}
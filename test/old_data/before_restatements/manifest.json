{"year":2025,"closed":{"closed_by":"admin","closed_at":"2027-01-07T06:05:22.565Z"},"totals":[{"utility":"electricity","unit":"kWh","total":36200,"estimated":2800,"gap_days":0,"overlap_days":0,"meters":["0664749ff01030db350087090b30a4a3"]}],"sites":[{"id":"0664749ff00c4860d06474a39c77f44a","name":"Depot","totals":[{"utility":"electricity","unit":"kWh","total":36200,"estimated":2800,"gap_days":0,"overlap_days":0,"meters":["0664749ff01030db350087090b30a4a3"]}],"gaps":[],"overlaps":[],"meters":[{"id":"0664749ff01030db350087090b30a4a3","serial":"E-1","utility":"electricity","unit":"kWh","total":36200,"estimated":2800,"gap_days":0,"overlap_days":0,"bills":[{"id":"0664749ff01be92d789642cb36602e59","meter":"0664749ff01030db350087090b30a4a3","first_day":"2025-01-01","last_day":"2025-11-30","quantity":33400,"reading":"actual","shares":[{"year":2025,"quantity":33400}],"file":{"url":"/bills/0664749ff01be92d789642cb36602e59/file","name":"bill.pdf","bytes":13,"sha256":"40df3c99af59d13275a5a646391ecc626405c762a10d09c23dad9ffbc0fe27d7"},"uploaded_by":"admin","uploaded_at":"2027-01-07T06:05:22.561Z","share":33400,"counted":33400,"superseded":0,"disputed":0,"preferred_over":[]},{"id":"0664749ff027a0421dd370eded3c6ba7","meter":"0664749ff01030db350087090b30a4a3","first_day":"2025-12-01","last_day":"2025-12-31","quantity":2800,"reading":"estimated","shares":[{"year":2025,"quantity":2800}],"file":{"url":"/bills/0664749ff027a0421dd370eded3c6ba7/file","name":"bill.pdf","bytes":12,"sha256":"6d70ab116a3c99efd3a5012f3504e46e63f5b22d8286c939e6d110d071e81f08"},"uploaded_by":"admin","uploaded_at":"2027-01-07T06:05:22.564Z","share":2800,"counted":2800,"superseded":0,"disputed":0,"preferred_over":[]}],"timeline":[{"first_day":"2025-01-01","last_day":"2025-11-30","days":334,"status":"actual","counted_from":"0664749ff01be92d789642cb36602e59","bills":["0664749ff01be92d789642cb36602e59"]},{"first_day":"2025-12-01","last_day":"2025-12-31","days":31,"status":"estimated","counted_from":"0664749ff027a0421dd370eded3c6ba7","bills":["0664749ff027a0421dd370eded3c6ba7"]}]}]}]}
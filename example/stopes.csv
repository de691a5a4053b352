stope,aliases,fired
North 12,N12;12 North,2026-03-04
South 3,S3,2026-02-01
West 7,,

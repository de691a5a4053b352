From office@acme.example Mon Mar  9 08:00:00 2026
From: office@acme.example
To: planning@mine.example
Subject: Survey return: Acme Ltd, 2026-W10
MIME-Version: 1.0
Content-Type: multipart/mixed; boundary=cut

--cut
Content-Type: text/csv
Content-Disposition: attachment; filename="tonnage.csv"

stope,tonnes
South 3,100
East 9,20
--cut--

From office@acme.example Mon Mar 16 08:00:00 2026
From: office@acme.example
To: planning@mine.example
Subject: Survey return: Acme, 2026-W11
MIME-Version: 1.0
Content-Type: multipart/mixed; boundary=cut

--cut
Content-Type: text/csv
Content-Disposition: attachment; filename="tonnage.csv"

stope,tonnes
South 3,50.5
--cut--

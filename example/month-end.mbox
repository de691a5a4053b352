From boyd@boyd.example Mon Mar  2 08:00:00 2026
From: boyd@boyd.example
To: planning@mine.example
Subject: Survey return: Boyd & Sons, 2026-W09
MIME-Version: 1.0
Content-Type: multipart/mixed; boundary=cut

--cut
Content-Type: text/csv
Content-Disposition: attachment; filename="tonnage.csv"

stope,tonnes
South 3,250
--cut--

From office@acme.example Mon Mar  9 08:00:00 2026
From: office@acme.example
To: planning@mine.example
Subject: Survey return: Acme Haulage, 2026-W10
MIME-Version: 1.0
Content-Type: multipart/mixed; boundary=cut

--cut
Content-Type: text/csv
Content-Disposition: attachment; filename="tonnage.csv"

stope,tonnes
North 12,100
--cut
Content-Type: text/csv
Content-Disposition: attachment; filename="pickups.csv"

stope,date,tonnes
N12,2026-03-05,60
N12,2026-03-06,39.5
--cut--

From boyd@boyd.example Mon Mar  9 08:00:00 2026
From: boyd@boyd.example
To: planning@mine.example
Subject: Survey return: Boyd & Sons, 2026-W10
MIME-Version: 1.0
Content-Type: multipart/mixed; boundary=cut

--cut
Content-Type: text/csv
Content-Disposition: attachment; filename="tonnage.csv"

stope,tonnes
South 3,300
--cut--

From office@acme.example Mon Mar 16 08:00:00 2026
From: office@acme.example
To: planning@mine.example
Subject: Survey return: Acme Haulage, 2026-W11
MIME-Version: 1.0
Content-Type: multipart/mixed; boundary=cut

--cut
Content-Type: text/csv
Content-Disposition: attachment; filename="tonnage.csv"

stope,tonnes
North 12,200
--cut
Content-Type: text/csv
Content-Disposition: attachment; filename="pickups.csv"

stope,date,tonnes
N12,2026-03-10,95
N12,2026-03-12,85
--cut--

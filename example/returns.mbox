From office@acme.example Mon Mar  9 08:00:00 2026
From: office@acme.example
To: planning@mine.example
Subject: Survey return: Acme Haulage, 2026-W10
MIME-Version: 1.0
Content-Type: multipart/mixed; boundary=cut

--cut
Content-Type: text/plain

Last week's figures are attached.
--cut
Content-Type: text/csv
Content-Disposition: attachment; filename="tonnage.csv"

stope,tonnes
south 3,1200.5
East 9,120
--cut
Content-Type: text/csv
Content-Disposition: attachment; filename="pickups.csv"

stope,date,tonnes
N12,2026-03-03,38
N12,2026-03-04,41.25
--cut--

From boyd@boyd.example Mon Mar  9 09:30:00 2026
From: boyd@boyd.example
To: planning@mine.example
Subject: Survey return: Boyd & Sons, 2026-W10
MIME-Version: 1.0
Content-Type: multipart/mixed; boundary=cut

--cut
Content-Type: text/plain

See attached.
--cut
Content-Type: text/csv
Content-Disposition: attachment; filename="tonnage.csv"

stope,tonnes
North 12,300
--cut--

From pat@acme.example Tue Mar 10 14:00:00 2026
From: pat@acme.example
To: planning@mine.example
Subject: Fwd: Survey return: Acme Haulage, 2026-W10
MIME-Version: 1.0
Content-Type: multipart/mixed; boundary=cut

--cut
Content-Type: text/plain

In case this didn't reach you.
--cut
Content-Type: text/csv
Content-Disposition: attachment; filename="tonnage.csv"

stope,tonnes
south 3,1200.5
East 9,120
--cut
Content-Type: text/csv
Content-Disposition: attachment; filename="pickups.csv"

stope,date,tonnes
N12,2026-03-03,38
N12,2026-03-04,41.25
--cut--


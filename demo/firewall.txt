zone  10.0.0.0/24    Lab
allow 10.0.0.128/26  Web
allow 10.0.0.5
deny  10.0.0.130     # too late: line 2 has opened it
deny  0.0.0.0/0
alert 10.0.0.130
alert 10.0.0.9

# A made-up company network.
zone 10.20.0.0/16      Unassigned
zone 10.20.0.0/18      Head office
zone 10.20.16.0/22     Finance
zone 10.20.40.0/21     Guest wifi
zone 10.20.64.0/19     Data center
zone 10.20.72.0/23     Databases
zone 10.20.88.0/22     Public web servers
zone 10.20.96.0-10.20.137.99    Factory floor
zone 10.20.144.0/20    Research lab
zone 10.20.192.0-10.20.229.255  Branch offices
zone 10.20.240.0/21    VPN pool

deny  10.20.0.0-10.20.39.255
allow 10.20.40.0/21
deny  10.20.48.0-10.20.87.255
allow 10.20.88.0/22
deny  10.20.92.0-10.20.137.99
allow 10.20.73.16/28            # left over from a migration
allow 10.20.118.40-10.20.124.200  Vendor access
allow 10.20.144.0/21
deny  10.20.150.0-10.20.159.255
deny  10.20.192.0-10.20.211.16
deny  10.20.211.18-10.20.229.255
allow 10.20.211.17              # a printer
allow 10.20.240.0/21

alert 10.20.120.155
alert 10.20.120.202
alert 10.20.121.79
alert 10.20.120.34
alert 10.20.120.205
alert 10.20.122.148
alert 10.20.120.113
alert 10.20.122.184
alert 10.20.121.88
alert 10.20.120.134
alert 10.20.120.13
alert 10.20.122.133
alert 10.20.121.99
alert 10.20.120.158
alert 10.20.42.190
alert 10.20.40.172
alert 10.20.43.127
alert 10.20.41.126
alert 10.20.43.143
alert 10.20.40.153
alert 10.20.40.149
alert 10.20.42.99
alert 10.20.73.20 failed login
alert 10.20.73.20 failed login
alert 10.20.73.20 failed login
alert 10.20.73.20 failed login
alert 10.20.73.20 failed login
alert 10.20.73.20 failed login
alert 10.20.73.20 failed login
alert 10.20.73.20 failed login
alert 10.20.73.20 failed login
alert 10.20.73.20 failed login
alert 10.20.90.32-10.20.90.75 port scan
alert 10.20.90.48/28 port scan
alert 10.20.5.77 beacon
